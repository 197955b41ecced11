# Reviews

## 2027-01-07, at e79984c
**No bug found.**

### What I tried
- 6,000 random settings, each with and without `--station-zones`, against a separate checker of the
  text, the SVG and the printed line. They included sides of 1, densities of 0 and 100, the largest
  seed, capacity and spans, and stations that just fill the floor or are one too many. The 3,871 that
  fit met every rule checked, and the rest were rightly refused. It didn't check for the fewest racks.
- Floors of a million cells, square and thin, with densities up to 99 and up to 600,000 stations. The
  slowest saved in 3 s, and memory was as README.md says. 3,000 by 3,000 took 7 s.
- 400 rounds of four runs saving different options in one folder, with the runs killed in half of the
  rounds. Every file was whole, and no picture differed from its text.
- Links, a pipe and a read-only file in a saved file's place, odd folder names, a save that fails, a
  full or closed standard output, and malformed options.
- 3,000 seeds, which gave 3,000 different floors, and three pictures, viewed in Chromium.

### For the owner to decide
These look deliberate, but could hurt a user. The counts are of seeds 1 to 500 with default options.
1. **A robot parked on a station can cut other stations off,** unless the floor has rows. Stations
   reach each other, but the only route may cross another station's cell. That's so on 82 floors, and
   on 177 with `--density 60`. With `--seed 12`, a robot on P1 at 6,25 shuts in C3. `--station-zones`
   doesn't change it. Should routes have to go round stations?
2. **Comparing with and without `--station-zones` in one folder loses the first floor.** After
   `--out floors`, `--station-zones --out floors` replaces both files with no warning, since their
   names have only the seed. The first command makes them again.
3. **A zone that a station cuts apart becomes several,** on 397 floors, where the ticket says that it
   "keeps its other cells". This is the open question in NOTES.md. Splitting it seems right to me,
   since SPEC.md says that every zone is connected.
4. **Read-only files are replaced when root runs `depot`,** as is common in a container. Run
   `--out d`, `chmod 444 d/floor-1.svg`, and `--station-zones --out d`. It replaces both files and
   exits with 0. That's usual for root, but NOTES.md says without exception that neither is touched.
   I could only run it as root.
5. **A picking station can be left with no rack beside it,** when a passage clears its only one. That's
   so on 8 floors, such as P1 at 47,22 with `--seed 17`.
6. **A failed save can lose the old picture.** With a file size limit that the text fits and the SVG
   doesn't, saving over a floor exits with 1 and leaves the new text with no picture.
7. **A size that's far too large is accepted.** With memory limited to 2 GB,
   `--width 60000 --height 60000` stops with "ran out of memory" and exit code 102, which README.md
   doesn't list. I didn't try it with no limit.
8. **libxml2 refuses a picture with a huge zone,** such as that of
   `--width 1000 --height 1000 --capacity 1000000`, with "AttValue length too long".

NOTES.md also allows a cleared rack that a later passage makes needless. I found none in 1,500 floors,
at densities of 40, 60 and 80.
