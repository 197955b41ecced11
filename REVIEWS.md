# Reviews

## 2027-01-07, at e79984c
**No bug found.**

### What I tried
- 6,000 random settings, each with and without `--station-zones`, against a separate checker of the
  text, the SVG and the printed line. They included sides of 1, densities of 0 and 100, the largest
  seed, capacity and spans, and stations that just fill the floor or are one too many. The 3,871 that
  fit met every rule checked, and the rest were rightly refused. It didn't check for the fewest racks.
- Floors of a million cells, square and thin, with densities up to 99 and up to 600,000 stations. The
  slowest saved in 3 s, and memory was as README.md says. 3,000 by 3,000 took 7 s.
- 400 rounds of four runs saving different options in one folder, with the runs killed in half of the
  rounds. Every file was whole, and no picture differed from its text.
- Links, a pipe and a read-only file in a saved file's place, odd folder names, a save that fails, a
  full or closed standard output, and malformed options.
- 3,000 seeds, which gave 3,000 different floors, and three pictures, viewed in Chromium.

### For the owner to decide
These look deliberate, but could hurt a user. The counts are of seeds 1 to 500 with default options.
1. **A robot parked on a station can cut other stations off,** unless the floor has rows. Stations
   reach each other, but the only route may cross another station's cell. That's so on 82 floors, and
   on 177 with `--density 60`. With `--seed 12`, a robot on P1 at 6,25 shuts in C3. `--station-zones`
   doesn't change it. Should routes have to go round stations?
2. **Comparing with and without `--station-zones` in one folder loses the first floor.** After
   `--out floors`, `--station-zones --out floors` replaces both files with no warning, since their
   names have only the seed. The first command makes them again.
3. **A zone that a station cuts apart becomes several,** on 397 floors, where the ticket says that it
   "keeps its other cells". This is the open question in NOTES.md. Splitting it seems right to me,
   since SPEC.md says that every zone is connected.
4. **Read-only files are replaced when root runs `depot`,** as is common in a container. Run
   `--out d`, `chmod 444 d/floor-1.svg`, and `--station-zones --out d`. It replaces both files and
   exits with 0. That's usual for root, but NOTES.md says without exception that neither is touched.
   I could only run it as root.
5. **A picking station can be left with no rack beside it,** when a passage clears its only one. That's
   so on 8 floors, such as P1 at 47,22 with `--seed 17`.
6. **A failed save can lose the old picture.** With a file size limit that the text fits and the SVG
   doesn't, saving over a floor exits with 1 and leaves the new text with no picture.
7. **A size that's far too large is accepted.** With memory limited to 2 GB,
   `--width 60000 --height 60000` stops with "ran out of memory" and exit code 102, which README.md
   doesn't list. I didn't try it with no limit.
8. **libxml2 refuses a picture with a huge zone,** such as that of
   `--width 1000 --height 1000 --capacity 1000000`, with "AttValue length too long".

NOTES.md also allows a cleared rack that a later passage makes needless. I found none in 1,500 floors,
at densities of 40, 60 and 80.

## 2027-01-07, second review, at bbc87e4
**One bug found.** It's minor: it takes a change to the folder in the middle of a save.

### Bug: replacing the folder during a save leaves a picture beside another floor's text
**Input.** In an empty folder, with `depot` on the PATH:

    depot --density 30 --out floors
    depot --width 1000 --height 1000 --out floors &
    until ls -A floors | grep -q 'svg.*saving'; do :; done    # waits for the save to begin
    mv floors kept; mkdir floors; wait $!

**The right answer.** In both folders, any picture shows the floor in the text beside it, as rule 8
in NOTES.md says. The floor's two files are saved together in one folder, or the run fails and says so.

**What it did.** It printed `floor-1: 51,966 zones, …` and exited with 0. `kept/floor-1.txt` is still
the floor of 48 by 32, but `kept/floor-1.svg` now shows the one of 1,000 by 1,000, and the old picture
is gone. `floors` has the new text and no picture. That happened in 19 of 20 runs, and in 20 of 20
when `floors` was a link that `ln -sfn` pointed at another folder.

It doesn't need a large floor or careful timing. When I swapped in another folder of floors at a
random moment of a batch of 20 at the default size, 28 of 400 runs left such a pair and exited with 0.
Moving the folder away with nothing in its place rightly exited with 1, in all of 400 runs.

### What else I tried
I looked where the first review didn't, mostly with the released program, and found nothing wrong.
- Ctrl-C, SIGTERM and SIGHUP in 180 batches, a snapshot made of hard links, too few file handles, a
  folder that another program has locked, and standard output sent to a file that's being saved.
- Folders reached through links and `..`, a name that isn't UTF-8, repeated options, numbers such as
  `010` and `1e3`, and the largest counts of stations.
- Whether floors vary. Over 4,000 seeds, every cell got a rack 38% to 42% of the time, and
  consecutive seeds were no more alike than chance.
- Whether floors repeat. 300 were the same from `stet build` and `stet release`, and on one core.
- Long batches. Printing 50,000 floors took 28 s, and saving 10,000 took 19 s, each in 13 MB. A
  million cells that were all stations saved in 5 s and 1.4 GB with `--station-zones`.
- Four pictures in Chromium: crowded with stations, with the largest seed and capacity in the caption,
  300 by 300 with rows, and 1,000 by 1,000.

Like the first review, I could only run it as root.

### For the owner to decide
These add to the first review's list. The counts are of seeds 1 to 500.
1. **With few stations, nearly all of a floor can be sealed,** with no warning in the printed line.
   With `--seed 247 --picking 1 --charging 1`, both stations are in one pocket, and 918 of 922 aisle
   cells are sealed. Over half is sealed on 27 floors with those stations, and on 96 with one picking
   station alone. With the default stations, the worst is 28%. Should stations be joined to the
   largest stretch of aisles?
2. **Adding a charger moves the picking stations,** which spoils a comparison of runs. `--charging 4`
   in place of 3 moves them on all 500 floors, and on average fewer than one of their six cells still
   has one. Adding a picking station moves no other station.
3. **Counts from 1,000 up have commas in the printed line,** as in `1,176 zones` with
   `--width 150 --height 150 --out floors`. Cells in that line look the same, as in `at 0,112`, so a
   script that was tried on small floors may misread it. README.md doesn't give the line's form.
4. **Stopping a batch often leaves hidden files,** such as `.floor-35.svg.….saving~`. That happened in
   89 of the 180 stopped batches. Saving those floors again removes them.
