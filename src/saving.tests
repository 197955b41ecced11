// What a save leaves on the disk, when something is in its way, fails or runs beside it.
import file_details
import server/scenarios {
  CommandResult, check_concurrent, main_host, power_loss, read_file, remove_file, run_command,
  write_file,
}
import sim
import system { FakeDisk }
import tasks
import ./command { with_tool }
import ./picture_checks { check_picture }

// Most of these tests save this batch over an earlier one with other options.
const small = "--width 5 --height 4 --picking 1 --charging 1"
const batch: Text = "{small} --count 2"

// These are in the order that they're saved.
const batch_files: List<Text> = ["floor-1.txt", "floor-1.svg", "floor-2.txt", "floor-2.svg"]

data Saved { files: List<Text?>, report: List<Text> }

fn files_in(folder: Str) -> List<Text?> { batch_files.map(name => read_file("{folder}/{name}")) }

// Returns every name in the folder, even the hidden ones.
fn names_in(folder: Str) -> List<Text> {
  main_host().run_function(() => io.list_names("./{folder}"))
}

fn save_batch(options: Str, folder: Str) -> Saved {
  outcome = run_command("{batch} {options} --out {folder}")
  files = files_in(folder)
  expect outcome.exit_code == 0 and files.all(file => file is not none)
  Saved { files, report: outcome.stdout.lines().map(line => "{line}\n") }
}

// Expects a run to have stopped at this one of the files, and to have reported just the floors
// before it.
fn expect_stop_at(at: Int, outcome: CommandResult, wanted: Saved) {
  expect outcome.exit_code == 1 and outcome.stderr.contains("floors/{batch_files[at]}")
  expect outcome.stdout == wanted.report[..at / 2].join("")
}

test "if a file is blocked, the floors before its own stay and no other is touched" with scenarios {
  with_tool(() => {
    at = each(0..4)
    (_, wanted) = (save_batch("--density 0", "floors"), save_batch("", "wanted"))
    remove_file("floors/{batch_files[at]}")
    write_file("floors/{batch_files[at]}/mine", "a folder is in the way")
    before = files_in("floors")

    expect_stop_at(at, run_command("{batch} --out floors"), wanted)
    expect read_file("floors/{batch_files[at]}/mine") == "a folder is in the way"
    saved = at - at % 2
    expect files_in("floors") == wanted.files[..saved] + before[saved..]
  })
}

test "a batch stops at the first floor that it can't save" with scenarios {
  with_tool(() => {
    write_file("floors/floor-2.txt/keep", "x\n")
    expect run_command("--count 3 --out floors") == CommandResult {
      exit_code: 1,
      stdout: "floor-1: 86 zones, 9 stations, 1 rack cleared at 30,29\n",
      stderr: "depot: \"floors/floor-2.txt\": it's a folder\n",
    }

    expect names_in("floors") == ["floor-1.svg", "floor-1.txt", "floor-2.txt"]
    expect read_file("floors/floor-1.txt") == run_command("").stdout
    expect read_file("floors/floor-2.txt/keep") == "x\n"
  })
}

fn pair_of(age: Str) -> Pair {
  Pair {
    text: NewFile { name: "a.txt", contents: "{age} text" },
    svg: NewFile { name: "a.svg", contents: "{age} picture" },
  }
}

test "if either file is read-only, neither is touched"
    with Fs, Disk, FileInfo, FileControl = FakeDisk.new() {
  folder = io.Folder.open_to_edit(".")
  save_pair(folder, pair_of("old"))
  if each(false, true) {
    file_details.chmod("a.txt", 0o444)
  } else {
    file_details.chmod("a.svg", 0o444)
  }

  expect save_pair(folder, pair_of("new")) fails io.Error { reason: :denied, .. }

  expect io.read_text("a.txt") == "old text" and io.read_text("a.svg") == "old picture"
}

// What has the name `floors` before a run.
type Start = nothing | empty_folder | earlier_batch

// Whether a limit on room is on the whole disk, or on each file.
type Limit = free_bytes | max_file_size

fn sizes_of(files: [Text?]) -> List<Int> { files.map(file => (file else "").size) }

// Returns the position of the first file that has no room, if any. A floor's old files only give
// their room back once both of its new ones are written.
fn first_without_room(limit: Limit, room: Int, sizes: [Int], old_sizes: [Int]) -> Int? {
  List.filled_by(sizes.size, at => at).first_where(at => match limit {
    :free_bytes => sizes[..at + 1].sum() - old_sizes[..at - at % 2].sum() > room
    :max_file_size => sizes[at] > room
  })
}

// Returns the amounts of room in which each file half fits and just fits, alone or after the ones
// before it. There's also almost none, and plenty for a text but too little for its picture.
fn rooms_to_try(sizes: [Int]) -> List<Int> {
  var rooms: List<Int> = [1, 2 * sizes[0]]
  for at, size in sizes {
    rooms += [size / 2, size, sizes[..at].sum() + size / 2, sizes[..at].sum() + size]
  }

  Set.of(rooms).keys()
}

test "however little room there is, each floor is saved in full or left as it was" with scenarios {
  with_tool(() => {
    match each(Start.all) {
      :nothing => {}
      :empty_folder => main_host().run_function(() => io.make_folders("floors"))
      :earlier_batch => { _ = save_batch("--density 0", "floors") }
    }

    (count, options) = each((1, ""), (2, ""), (2, "--capacity 1"))
    (earlier, wanted) = (files_in("floors"), save_batch(options, "wanted"))
    sizes = sizes_of(wanted.files[..2 * count])
    (limit, room) = (each(Limit.all), each(rooms_to_try(sizes)) - each(0, 1))
    main_host().edit_disk(disk => match limit {
      :free_bytes => disk.free_bytes = room
      :max_file_size => disk.max_file_size = room
    })

    outcome = run_command("{small} --count {count} {options} --out floors")
    stop = first_without_room(limit, room, sizes, sizes_of(earlier))
    if stop is some(at) {
      expect_stop_at(at, outcome, wanted)
    } else {
      expect outcome == CommandResult { stdout: wanted.report[..count].join("") }
    }

    // No part of a file is left, even under a hidden name.
    saved = stop.map(at => at - at % 2) else sizes.size
    expect files_in("floors") == wanted.files[..saved] + earlier[saved..]
    expect names_in("floors")
      == batch_files.filter(name => read_file("floors/{name}") is not none).sorted()
  })
}

// Some disks only say that they're full when a file is synced. Two files take at least two syncs.
test "if either new file can't be synced, the old ones stay"
    with Fs, Disk, FileInfo, FileControl = FakeDisk.new() {
  folder = io.Folder.open_to_edit(".")
  save_pair(folder, pair_of("old"))
  Fs.syncs_before_failure = each(0, 1)

  expect save_pair(folder, pair_of("new")) fails io.Error { .. }
  expect folder.list_names() == ["a.svg", "a.txt"]
  expect io.read_text("a.txt") == "old text" and io.read_text("a.svg") == "old picture"
}

test "whatever fails, each file is whole, and they're replaced in order" with scenarios {
  with_tool(() => {
    (earlier, wanted) = (save_batch("--density 0", "floors"), save_batch("", "wanted"))
    outcome = simulate(() => run_command("{batch} --out floors"))
    power_loss()

    files = files_in("floors")
    replaced = wanted.files.count(file => files.has(file))
    var expected = wanted.files[..replaced] + earlier.files[replaced..]

    // The floor that was being saved may have lost its old picture, and has if its text is new.
    svg_at = replaced - replaced % 2 + 1
    if replaced % 2 == 1 or files.get(svg_at) is some(none) { expected[svg_at] = none }
    expect files == expected

    // A floor is reported only once it's safe, and only a finished batch exits with 0.
    reported = outcome.stdout.lines().size
    expect outcome.stdout == wanted.report[..reported].join("") and 2 * reported <= replaced
    expect outcome.exit_code != 0 or reported == 2

    // Saving again clears away any hidden files.
    expect save_batch("", "floors") == wanted and names_in("floors") == batch_files.sorted()
  })
}

// Checks each picture of the batch against the text beside it. No picture may be there alone.
fn check_pairs(folder: Str) {
  for pair in files_in(folder).chunks(2) {
    svg = pair[1] else continue
    check_picture(svg, pair[0] else panic("a picture has no text"))
  }
}

test "whatever fails, a picture shows the floor in the text beside it" with scenarios {
  with_tool(() => {
    if each(false, true) { _ = save_batch("--density 0", "floors") }
    _ = simulate(() => run_command("{batch} --out floors"))
    check_pairs("floors")

    power_loss()
    check_pairs("floors")
  })
}

// Gives the name `floors` to a folder, by a link or by moving the folder there.
fn give_name(folder: Path, is_link: Bool) {
  main_host().run_function(() => if is_link {
    file_details.make_symlink(folder, "floors")
  } else {
    io.rename(folder, "floors")
  })
}

fn take_name_back(folder: Path, is_link: Bool) {
  main_host()
    .run_function(() => if is_link { io.remove("floors") } else { io.rename("floors", folder) })
}

// Counts the floors of the batch that a run has saved in the folder, or is writing there.
fn floors_begun(folder: Str, wanted: Saved) -> Int {
  [1, 2].count(seed => {
    read_file("{folder}/floor-{seed}.txt") == wanted.files[2 * seed - 2]
      or names_in(folder).any(name => name.starts_with(".floor-{seed}."))
  })
}

// The batch makes fewer file operations than this.
const max_operations = 90

test "whenever the folder is replaced, a floor goes in the one that had the name as its save began"
    with scenarios {
  with_tool(() => {
    (first, second) = (save_batch("--density 0", "first"), save_batch("--density 20", "second"))
    wanted = save_batch("", "wanted")
    (is_link, operation) = (each(false, true), each(1..=max_operations))
    give_name("first", is_link)
    (outcome, swap) = sim.pause_at_file_operation(
      operation,
      1m,
      () => run_command("{batch} --out floors"),
      _ => {
        take_name_back("first", is_link)
        give_name("second", is_link)
        floors_begun("first", wanted)
      },
    )

    expect operation < max_operations or swap is none
    take_name_back(if swap is none { "first" } else { "second" }, is_link)
    expect outcome == CommandResult { stdout: wanted.report.join("") }

    // One more save may have begun, with nothing to show for it yet.
    begun = swap else 2
    stayed = wanted.files.count(file => files_in("first").has(file))
    expect stayed == 2 * begun or stayed == 2 * (begun + 1)
    expect files_in("first") == wanted.files[..stayed] + first.files[stayed..]
    expect files_in("second") == second.files[..stayed] + wanted.files[stayed..]
  })
}

test "if the folder is moved away during a save, that floor is saved there, and the next isn't"
    with scenarios {
  with_tool(() => {
    (earlier, wanted) = (save_batch("--density 0", "kept"), save_batch("", "wanted"))
    give_name("kept", is_link: false)
    (outcome, was_saving_first) = sim.pause_at_file_operation(
      each(1..=max_operations),
      1m,
      () => run_command("{batch} --out floors"),
      _ => {
        take_name_back("kept", is_link: false)
        names_in("kept").any(name => name.starts_with(".floor-1."))
      },
    )

    if was_saving_first != true { return }
    expect outcome.exit_code == 1 and outcome.stderr.contains("floors")
    expect outcome.stdout == wanted.report[0]
    expect files_in("kept") == wanted.files[..2] + earlier.files[2..]
    expect not main_host().edit_disk(disk => disk.is_folder("floors"))
  })
}

test "two batches can save the same floor in one folder at once" with scenarios {
  with_tool(() => check_concurrent("{batch} --out floors", "{small} --seed 2 --out floors"))
}

test "two runs with different options take turns to save a floor" with scenarios {
  with_tool(() => check_concurrent("{small} --out floors", "{small} --density 0 --out floors"))
}

test "however runs overlap or fail, a picture shows the floor in the text beside it"
    with scenarios {
  with_tool(() => {
    _ = simulate(
      () => tasks.map_index(3, i => run_command("{small} --density {30 * i} --out floors"))
    )
    check_pairs("floors")

    power_loss()
    check_pairs("floors")
  })
}

test "saves on a disk that has no locks" with scenarios {
  with_tool(() => {
    main_host().edit_disk(disk => { disk.has_flock = false })
    _ = save_batch("", "floors")
  })
}
