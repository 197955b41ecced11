// The command's options, its batches and what it refuses.
import server/scenarios { CommandResult, main_host, read_file, run_command, write_file }
import ./command { expect_prints, with_tool }
import ./picture_checks { check_picture }

test "each option reaches the floor, and has the default that README.md gives" with scenarios {
  with_tool(() => {
    given = "--seed 2 --width 9 --height 8 --density 7 --capacity 6 --picking 5 --charging 4"
    expect run_command(given).stdout.lines()[0] == "floor {given.replace("--", "")}"
    expect run_command("").stdout.lines()[0]
      == "floor seed 1 width 48 height 32 density 40 capacity 12 picking 6 charging 3"
  })
}

test "the options for rows reach the floor, and a lane is 1 wide by default" with scenarios {
  with_tool(() => {
    start = "floor seed 1 width 48 height 32 density 30 capacity 12 picking 6 charging 3"
    expect run_command("--density 30 --row-length 8 --lane-width 2").stdout.lines()[0]
      == "{start} row-length 8 lane-width 2"
    expect run_command("--density 30 --row-length 8").stdout.lines()[0]
      == "{start} row-length 8 lane-width 1"
  })
}

test "saves the batch that README.md shows" with scenarios {
  expected = """
    floor-1: 86 zones, 9 stations, 1 rack cleared at 30,29
    floor-2: 84 zones, 9 stations, 1 rack cleared at 23,11
    floor-3: 83 zones, 9 stations, 5 racks cleared at 26,4 27,4 27,5 37,27 38,27
    """
  expect_prints("--count 3 --out floors", expected)
}

test "saves a floor as text and SVG, and says which racks it cleared" with scenarios {
  with_tool(() => {
    expect run_command("--out new/floors")
      == CommandResult { stdout: "floor-1: 86 zones, 9 stations, 1 rack cleared at 30,29\n" }
    expect read_file("new/floors/floor-1.txt") == run_command("").stdout
    expect read_file("new/floors/floor-1.svg") is some(svg) and svg.ends_with("</svg>\n")
  })
}

test "each saved picture is well formed, and shows the floor in the text beside it" with scenarios {
  with_tool(() => {
    expect run_command("--width 40 --height 24 --density 75 --count 2 --out floors").exit_code == 0
    for seed in 1..=2 {
      text = read_file("floors/floor-{seed}.txt") else panic("the text wasn't saved")
      svg = read_file("floors/floor-{seed}.svg") else panic("the picture wasn't saved")
      expect text.contains("cleared") and text.contains("sealed")
      check_picture(svg, text)
    }
  })
}

test "a batch with rows saves the floors that it would print, and their pictures" with scenarios {
  with_tool(() => {
    options = "--width 20 --height 12 --row-length 6"
    expect run_command("{options} --count 2 --out floors").exit_code == 0
    for seed in 1..=2 {
      text = run_command("{options} --seed {seed}").stdout
      expect text.contains(" narrow") and read_file("floors/floor-{seed}.txt") == text
      check_picture(read_file("floors/floor-{seed}.svg") else panic("no picture was saved"), text)
    }
  })
}

test "each floor of a batch is the one that its seed gives alone" with scenarios {
  with_tool(() => {
    (first, second) = (run_command("--seed 8").stdout, run_command("--seed 9").stdout)
    expect run_command("--seed 8 --count 2").stdout == first + second
    expect run_command("--seed 8 --count 2 --out floors").stdout.lines().size == 2
    expect read_file("floors/floor-8.txt") == first and read_file("floors/floor-9.txt") == second
    expect run_command("--seed 18446744073709551614 --count 2").exit_code == 0
  })
}

test "reports a folder that it can't save in" with scenarios {
  with_tool(() => {
    write_file("taken", "mine")
    outcome = run_command("--out taken")
    expect outcome.exit_code == 1 and outcome.stdout == "" and outcome.stderr.contains("taken")
    expect read_file("taken") == "mine"
  })
}

test "refuses stations that don't fit, and makes no folder for them" with scenarios {
  with_tool(() => {
    expect run_command(each("--density 100", "--density 100 --out floors")) == CommandResult {
      exit_code: 1,
      stderr: "depot: too many stations: the floor's aisles have room for 0\n",
    }

    expect not main_host().edit_disk(disk => disk.is_folder("floors"))
  })
}

test "refuses what doesn't fit in the bays, and makes no folder for it" with scenarios {
  with_tool(() => {
    (arguments, message) = each(
      ("--row-length 8 --lane-width 2", "too few bays: the highest density that fits is 39"),
      (
        "--width 20 --height 1 --density 0 --picking 1 --charging 0 --row-length 4",
        "too many stations: the floor's bays have room for 0",
      ),
    )
    expect run_command(arguments + each("", " --out floors"))
      == CommandResult { exit_code: 1, stderr: "depot: {message}\n" }
    expect not main_host().edit_disk(disk => disk.is_folder("floors"))
  })
}

test "station zones don't change what's refused" with scenarios {
  with_tool(() => {
    (arguments, message) = each(
      ("--width 2 --height 1 --density 0 --picking 2 --charging 1", "too many stations"),
      ("--row-length 8 --lane-width 2", "too few bays"),
    )
    outcome = run_command("{arguments} --station-zones")
    expect outcome.exit_code == 1 and outcome.stdout == "" and outcome.stderr.contains(message)
    expect outcome == run_command(arguments)
  })
}

test "the density that a refusal names does fit" with scenarios {
  expect_prints(
    "--density 39 --row-length 8 --lane-width 2 --out new/floors",
    "floor-1: 94 zones, 9 stations, 0 racks cleared",
  )
}

test "refuses options that are out of range" with scenarios {
  with_tool(() => {
    (arguments, message) = each(
      ("--width 0", "--width"),
      ("--height -1", "--height"),
      ("--density 101", "--density"),
      ("--density 0.4", "--density"),
      ("--capacity 0", "--capacity"),
      ("--picking -1", "--picking"),
      ("--count 0", "--count"),
      ("--seed 18446744073709551615 --count 2", "past the largest seed"),
      ("--seed -1", "--seed"),
      ("--row-length 0", "--row-length"),
      ("--row-length 3 --lane-width 0", "--lane-width"),
      ("--lane-width 2", "needs --row-length"),
      ("--lane-width 1", "needs --row-length"),
      ("--station-zones=yes", "--station-zones"),
      ("--station-zones yes", "take any operands"),
      ("--width 65536 --height 65536", "4,294,967,295 cells"),
    )
    outcome = run_command(arguments)
    expect outcome.exit_code == 2 and outcome.stdout == ""
    expect outcome.stderr.contains(message)
  })
}
