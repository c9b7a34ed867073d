// These tests run the real main on a simulated machine.
import codec
import sha256
import server/scenarios { CommandResult, read_file, run_command }
import ./samples { bear, big_valley, long_ramp, pausing_twice, returning }

const short_valley = """
  title Short
  ground 0 900
  ground 1200 600
  climate 1900 2 2
  climate 1910 2 2
  """

fn with_file(name: Str, text: Str, scene: fn()) {
  scenarios.run(main, autostart: false, files: [(name, text)], scene)
}

fn with_tool(scene: fn()) { with_file("short", short_valley, scene) }

fn refusal(message: Str) -> CommandResult {
  CommandResult { exit_code: 2, stderr: "glacier: {message}\n" }
}

test "a valley is read from a file or from standard input" with scenarios {
  with_tool(() => {
    expect run_command("short --report").stdout.starts_with("Short, 1900 to 1910\n")
    expect run_command("-", input: short_valley) == run_command("short")
  })
}

test "the report accounts for the ice and the stones" with scenarios {
  // Nothing melts, and ice this thin hardly moves. So 10 years of 1 m cover 1,200 m of ground.
  cold = """
    title Cold
    ground 0 600
    ground 1200 600
    climate 1900 1 -5
    climate 1920 1 -5
    rockfall 100 100 4
    stone 1903 500 Ann
    stone 1910 600 Bo
    stone 1911 700 Cy
    """
  expected = """
    Cold, 1900 to 1910
    The front is 1,200 m from the valley's head.

    Ice, in cubic meters for each meter of the valley's width:
      fell as snow          12,000
      melted                     0
      left the valley            1
      remains               11,999

    Stones, of 5 that have fallen:
      on the ice                 2
      inside the ice             3
      on the ground              0

    There is no ridge of 7 or more stones.

    Marked stones:
      Ann fell at 500 m in 1903, was buried in 1903, and is now inside the ice at 500 m.
      Bo fell at 600 m in 1910, and is now on the ice at 600 m.
      Cy won't fall until 1911.

    """
  with_tool(() => {
    expect run_command("- --report --year 1910 --ridge-stones 7", input: cold)
      == CommandResult { stdout: expected }
  })
}

test "the picture is printed or saved, and a still has no animation" with scenarios {
  with_tool(() => {
    printed = run_command("short").stdout
    expect printed.starts_with("<svg ")
      and printed.ends_with("</svg>\n")
      and printed.contains("<animate")
    expect run_command("short -o a.svg") == CommandResult {} and read_file("a.svg") == printed
    expect not run_command("short --still").stdout.contains("<animate")
    expect run_command("short --year 1900") == run_command("short --year 1900 --still")
  })
}

test "the valley file is never overwritten, and a failed save is reported" with scenarios {
  with_tool(() => {
    expect run_command("short -o ./short") == refusal("--out is the valley file itself")
    expect read_file("short") == short_valley
    expect run_command("short -o no/a.svg").exit_code == 3
  })
}

test "bad input is refused, and says where" with scenarios {
  with_tool(() => {
    expect run_command("missing") == refusal("\"missing\": no such file or folder")
    expect run_command("-", input: "\nground 0") == refusal("-:2: expected: ground DISTANCE HEIGHT")
    expect run_command("short --year 1911")
      == refusal("--year must be in the history, from 1900 to 1910")
    expect run_command("short --ridge-stones 0")
      == refusal("--ridge-stones must be at least 1 (see --help)")
    expect run_command("short --still --report")
      == refusal("choose only one of --still and --report (see --help)")
    expect run_command("-", input: "") == refusal("-: the valley needs at least two ground lines")
  })
}

const four_landmarks = """
  landmark 3300 Pine
  landmark 3300 Bench
  landmark 5000 Gate
  landmark 0 Pass
  """

fn check_report(valley: Str, expected: Str, options: Str = "") {
  with_tool(() => {
    expect run_command("- --report{options}", input: valley) == CommandResult { stdout: expected }
  })
}

test "stones that the front dropped in passing don't date the ridge of its return" with scenarios {
  expected = """
    The glacier's conveyor belt, 0 to 500
    The front is 3,744 m from the valley's head.

    Ice, in cubic meters for each meter of the valley's width:
      fell as snow       7,500,000
      melted             7,149,536
      left the valley            0
      remains              350,464

    Stones, of 301 that have fallen:
      on the ice                24
      inside the ice            41
      on the ground            236

    Ridges, where the front paused:
      189 to 264: 97 stones at 4,042 m
      473 to 499: 129 stones at 3,750 m

    Marked stones:
      X fell at 400 m in 100, was buried in 100, came out in 206, and was left at 4,042 m in 228.

    """
  check_report(returning, expected)

  cover = """
    Landmarks:
      Pass at 0 m: under ice 1 to 500; up to 76 m deep.
      Pine at 3,300 m: under ice 96 to 284, 388 to 500; up to 91 m deep.
      Bench at 3,300 m: under ice 96 to 284, 388 to 500; up to 91 m deep.
      Gate at 5,000 m: not under ice in these years.

    """
  check_report(returning + four_landmarks, "{expected}\n{cover}")
}

test "two visits to one place leave two ridges, if each has enough stones" with scenarios {
  expected = """
    The glacier's conveyor belt, 0 to 670
    The front is 2,804 m from the valley's head.

    Ice, in cubic meters for each meter of the valley's width:
      fell as snow      10,050,000
      melted             9,834,124
      left the valley            0
      remains              215,876

    Stones, of 303 that have fallen:
      on the ice                16
      inside the ice            20
      on the ground            267

    Ridges, where the front paused:
      194 to 255: 65 stones at 4,000 m
      529 to 634: 178 stones at 4,000 m

    Marked stones:
      A fell at 400 m in 134, was buried in 134, came out in 239, and was left at 4,000 m in 534.
      B fell at 400 m in 268, was buried in 268, came out in 374, and was left at 4,000 m in 536.
      C fell at 400 m in 402, was buried in 402, came out in 507, and was left at 4,000 m in 533.

    """
  check_report(pausing_twice, expected)

  without_older = expected.replace("  194 to 255: 65 stones at 4,000 m\n", "")
  check_report(pausing_twice, without_older, " --ridge-stones 66")
}

test "a front that wobbles by less than three columns divides no ridge" with scenarios {
  valley = long_ramp("""
    climate 0 3 6.24
    climate 250 3 6.24
    climate 260 3 6.3
    climate 410 3 6.3
    climate 420 3 6.4
    climate 500 3 6.4
    climate 510 3 6.31
    climate 590 3 6.31
    """)
  expected = """
    The glacier's conveyor belt, 0 to 590
    The front is 3,997 m from the valley's head.

    Ice, in cubic meters for each meter of the valley's width:
      fell as snow       8,850,000
      melted             8,465,468
      left the valley            0
      remains              384,532

    Stones, of 303 that have fallen:
      on the ice                15
      inside the ice            37
      on the ground            251

    Ridges, where the front paused:
      184 to 267: 79 stones at 4,125 m
      278 to 589: 172 stones at 4,034 m

    Marked stones:
      A fell at 400 m in 118, was buried in 118, came out in 225, and was left at 4,125 m in 246.
      B fell at 400 m in 236, was buried in 236, came out in 342, and was left at 4,042 m in 364.
      C fell at 400 m in 354, was buried in 354, came out in 458, and was left at 4,000 m in 554.

    """
  check_report(valley, expected)
}

test "a great ridge that was put down in under ten years is listed" with scenarios {
  valley = long_ramp("""
    climate 0 3 6.42
    climate 250 3 6.42
    climate 260 3 6.46
    climate 340 3 6.46
    climate 350 3 6.55
    climate 500 3 6.55
    climate 510 3 6.23
    climate 590 3 6.23
    """)
  expected = """
    The glacier's conveyor belt, 0 to 590
    The front is 4,120 m from the valley's head.

    Ice, in cubic meters for each meter of the valley's width:
      fell as snow       8,850,000
      melted             8,450,676
      left the valley            0
      remains              399,324

    Stones, of 303 that have fallen:
      on the ice                15
      inside the ice            39
      on the ground            249

    Ridges, where the front paused:
      581 to 589: 249 stones at 4,125 m

    Marked stones:
      A fell at 400 m in 118, was buried in 118, came out in 221, and was left at 4,125 m in 587.
      B fell at 400 m in 236, was buried in 236, came out in 339, and was left at 4,125 m in 587.
      C fell at 400 m in 354, was buried in 354, came out in 455, and was left at 4,125 m in 581.

    """
  check_report(valley, expected)
  with_tool(() => {
    expect run_command("- --report --year 582", input: valley).stdout
      .contains("paused:\n  581 to 581: 75 stones at 4,125 m\n\n")
  })
}

test "--from is any year from the history's first to the last one shown" with scenarios {
  with_tool(() => {
    for from in [1899, 1906] {
      expect run_command("short --from {from} --year 1905")
        == refusal("--from must be from 1900 to the last year shown, 1905")
    }

    for from in ["1911", "100001", "soon"] {
      refused = run_command("short --from {from}")
      expect refused.exit_code == 2 and refused.stderr.contains("--from")
    }

    expect run_command("short --from 1900") == run_command("short")
    expect run_command("short --from 1905").stdout.contains("<animate")
    expect run_command("short --from 1910") == run_command("short --from 1910 --still")
  })
}

test "with --from, even the history's first year has ice at the start" with scenarios {
  expected = """
    The glacier's conveyor belt, 0 to 300
    The front is 2,893 m from the valley's head.

    Ice, in cubic meters for each meter of the valley's width:
      at the start               0
      fell as snow       4,500,000
      melted             4,271,734
      left the valley            0
      remains              228,266

    Stones, of 182 that have fallen:
      on the ice                22
      inside the ice            30
      on the ground            130

    Ridges, where the front paused:
      189 to 264: 97 stones at 4,042 m

    Marked stones:
      X fell at 400 m in 100, was buried in 100, came out in 206, and was left at 4,042 m in 228.

    """
  notes = "note 0 10 Snow gathers.\nnote 11 500 The ice flows.\n"
  check_report(returning + notes, expected, " --from 0 --year 300")
}

test "the report of a single year counts only that year's ice" with scenarios {
  expected = """
    The glacier's conveyor belt, 320 to 320
    The front is 2,695 m from the valley's head.

    Ice, in cubic meters for each meter of the valley's width:
      at the start         216,777
      fell as snow               0
      melted                     0
      left the valley            0
      remains              216,777

    Stones, of 194 that have fallen:
      on the ice                28
      inside the ice            30
      on the ground            136

    Ridges, where the front paused:
      189 to 264: 97 stones at 4,042 m

    Marked stones:
      X fell at 400 m in 100, was buried in 100, came out in 206, and was left at 4,042 m in 228.

    Landmarks:
      Pass at 0 m: under ice 320 to 320; up to 71 m deep.
      Pine at 3,300 m: not under ice in these years.
      Bench at 3,300 m: not under ice in these years.
      Gate at 5,000 m: not under ice in these years.

    """
  check_report(returning + four_landmarks, expected, " --from 320 --year 320")
}

// Bear Glacier without its landmarks and notes.
const plain_bear: Text = bear.cut_text("\nlandmark ").0 + "\n"

test "a talk is reported and drawn for its own years" with scenarios {
  expected = """
    Bear Glacier, 1850 to 2025
    The front is 2,578 m from the valley's head.

    Ice, in cubic meters for each meter of the valley's width:
      at the start         480,895
      fell as snow       3,327,200
      melted             3,635,394
      left the valley            0
      remains              172,700

    Stones, of 272 that have fallen:
      on the ice                18
      inside the ice             7
      on the ground            247

    Ridges, where the front paused:
      1603 to 1883: 166 stones at 4,734 m, 150 of them before 1850
      1975 to 2003: 19 stones at 3,387 m

    Marked stones:
      A fell at 640 m in 1540, was buried in 1540, came out in 1644, and was left at 4,733 m in 1669.
      B fell at 640 m in 1680, was buried in 1680, came out in 1785, and was left at 4,734 m in 1808.
      C fell at 640 m in 1820, was buried in 1820, came out in 1911, and was left at 4,050 m in 1941.

    Landmarks:
      High hut at 1,500 m: under ice 1850 to 2025; up to 132 m deep.
      Lookout at 3,500 m: under ice 1850 to 1970; up to 133 m deep.
      Old bridge at 4,300 m: under ice 1850 to 1908; up to 93 m deep.
      Visitor center at 6,500 m: not under ice in these years.

    """
  with_file("bear.valley", bear, () => {
    talk = "bear.valley --from 1850 --year 2025"
    expect run_command("{talk} --report") == CommandResult { stdout: expected }
    expect run_command("{talk} -o talk.svg") == CommandResult {}
    expect run_command("bear.valley --from 2026 --year 2025 --report")
      == refusal("--from must be from 1400 to the last year shown, 2025")
  })
}

test "the report says how many of a growing ridge's stones came before --from" with scenarios {
  from_1700 = """
    Bear Glacier, 1700 to 1900
    The front is 4,384 m from the valley's head.

    Ice, in cubic meters for each meter of the valley's width:
      at the start         480,887
      fell as snow       3,980,400
      melted             4,050,306
      left the valley            0
      remains              410,981

    Stones, of 218 that have fallen:
      on the ice                18
      inside the ice            24
      on the ground            176

    Ridges, where the front paused:
      1603 to 1883: 166 stones at 4,734 m, 85 of them before 1700

    Marked stones:
      A fell at 640 m in 1540, was buried in 1540, came out in 1644, and was left at 4,733 m in 1669.
      B fell at 640 m in 1680, was buried in 1680, came out in 1785, and was left at 4,734 m in 1808.
      C fell at 640 m in 1820, was buried in 1820, and is now inside the ice at 3,545 m.

    """
  from_1883 = """
    Bear Glacier, 1883 to 1900
    The front is 4,384 m from the valley's head.

    Ice, in cubic meters for each meter of the valley's width:
      at the start         447,020
      fell as snow         328,848
      melted               364,887
      left the valley            0
      remains              410,981

    Stones, of 218 that have fallen:
      on the ice                18
      inside the ice            24
      on the ground            176

    Ridges, where the front paused:
      1603 to 1883: 166 stones at 4,734 m, 163 of them before 1883

    Marked stones:
      A fell at 640 m in 1540, was buried in 1540, came out in 1644, and was left at 4,733 m in 1669.
      B fell at 640 m in 1680, was buried in 1680, came out in 1785, and was left at 4,734 m in 1808.
      C fell at 640 m in 1820, was buried in 1820, and is now inside the ice at 3,545 m.

    """
  from_1884 = """
    Bear Glacier, 1884 to 1900
    The front is 4,384 m from the valley's head.

    Ice, in cubic meters for each meter of the valley's width:
      at the start         445,178
      fell as snow         309,376
      melted               343,573
      left the valley            0
      remains              410,981

    Stones, of 218 that have fallen:
      on the ice                18
      inside the ice            24
      on the ground            176

    Ridges, where the front paused:
      1603 to 1883: 166 stones at 4,734 m

    Marked stones:
      A fell at 640 m in 1540, was buried in 1540, came out in 1644, and was left at 4,733 m in 1669.
      B fell at 640 m in 1680, was buried in 1680, came out in 1785, and was left at 4,734 m in 1808.
      C fell at 640 m in 1820, was buried in 1820, and is now inside the ice at 3,545 m.

    """
  with_file("bear.valley", plain_bear, () => {
    for (from, expected) in [(1700, from_1700), (1883, from_1883), (1884, from_1884)] {
      expect run_command("bear.valley --from {from} --year 1900 --report")
        == CommandResult { stdout: expected }
    }
  })
}

test "none of a ridge's stones came before its first year" with scenarios {
  expected = """
    The glacier's conveyor belt, 189 to 300
    The front is 2,893 m from the valley's head.

    Ice, in cubic meters for each meter of the valley's width:
      at the start         386,558
      fell as snow       1,665,000
      melted             1,823,292
      left the valley            0
      remains              228,266

    Stones, of 182 that have fallen:
      on the ice                22
      inside the ice            30
      on the ground            130

    Ridges, where the front paused:
      189 to 264: 97 stones at 4,042 m

    Marked stones:
      X fell at 400 m in 100, was buried in 100, came out in 206, and was left at 4,042 m in 228.

    """
  check_report(returning, expected, " --from 189 --year 300")
}

test "an older ridge of the same heap isn't counted among the earlier stones" with scenarios {
  expected = """
    The glacier's conveyor belt, 600 to 670
    The front is 2,804 m from the valley's head.

    Ice, in cubic meters for each meter of the valley's width:
      at the start         383,408
      fell as snow       1,050,000
      melted             1,217,532
      left the valley            0
      remains              215,876

    Stones, of 303 that have fallen:
      on the ice                16
      inside the ice            20
      on the ground            267

    Ridges, where the front paused:
      194 to 255: 65 stones at 4,000 m
      529 to 634: 178 stones at 4,000 m, 159 of them before 600

    Marked stones:
      A fell at 400 m in 134, was buried in 134, came out in 239, and was left at 4,000 m in 534.
      B fell at 400 m in 268, was buried in 268, came out in 374, and was left at 4,000 m in 536.
      C fell at 400 m in 402, was buried in 402, came out in 507, and was left at 4,000 m in 533.

    """
  check_report(pausing_twice, expected, " --from 600")
}

test "a big glacier's ridge is reported, though its retreat leaves none" with scenarios {
  expected = """
    The glacier's conveyor belt, 1600 to 2000
    The front is 13,805 m from the valley's head.

    Ice, in cubic meters for each meter of the valley's width:
      at the start       4,226,857
      fell as snow      24,000,000
      melted            25,553,999
      left the valley            0
      remains            2,672,858

    Stones, of 303 that have fallen:
      on the ice                 9
      inside the ice            17
      on the ground            277

    Ridges, where the front paused:
      298 to 1577: 210 stones at 20,502 m

    Marked stones:
      A fell at 2,400 m in 400, was buried in 400, came out in 662, and was left at 20,503 m in 673.
      B fell at 2,400 m in 800, was buried in 800, came out in 1062, and was left at 20,503 m in 1073.
      C fell at 2,400 m in 1200, was buried in 1200, came out in 1462, and was left at 20,503 m in 1473.

    """
  with_tool(() => {
    expect run_command("- --from 1600 --report", input: big_valley)
      == CommandResult { stdout: expected }
  })
}

test "a note that clashes is refused with its line" with scenarios {
  with_file("bear.valley", bear + "note 1870 1880 Warmer summers begin.\n", () => {
    line = bear.lines().size + 1
    expect run_command("bear.valley --report")
      == refusal("bear.valley:{line}: this shares a year with the note for 1850 to 1870")
  })
}

test "a landmark beyond the foot is refused with its line" with scenarios {
  with_file("bear.valley", plain_bear + "landmark 8001 Car park\n", () => {
    line = plain_bear.lines().size + 1
    expect run_command("bear.valley --report")
      == refusal("bear.valley:{line}: the valley is only 8000 meters long")
  })
}

const dry_gulch = """
  title Dry Gulch
  ground 0 900
  ground 1200 600
  climate 1900 0 9
  climate 1920 0 9
  rockfall 100 300 4
  stone 1903 500 Ann
  stone 1915 700 Bo
  landmark 600 Hut

  """

test "a valley that never has ice is reported" with scenarios {
  expected = """
    Dry Gulch, 1900 to 1910
    There is no ice.

    Ice, in cubic meters for each meter of the valley's width:
      fell as snow               0
      melted                     0
      left the valley            0
      remains                    0

    Stones, of 4 that have fallen:
      on the ice                 0
      inside the ice             0
      on the ground              4

    There is no ridge of 15 or more stones.

    Marked stones:
      Ann fell at 500 m in 1903, and lies where it fell.
      Bo won't fall until 1915.

    Landmarks:
      Hut at 600 m: not under ice in these years.

    """
  with_tool(() => {
    expect run_command("- --report --year 1910", input: dry_gulch)
      == CommandResult { stdout: expected }
  })
}

test "a refused run names its fault, and leaves the valley file as it was" with scenarios {
  with_file("gulch.valley", dry_gulch, () => {
    for (options, exit_code, fault) in [
      ("--still --report", 2, "--still"),
      ("--year 1921", 2, "--year"),
      ("-o gulch.valley", 2, "itself"),
      ("-o missing/gulch.svg", 3, "missing"),
    ] {
      refused = run_command("gulch.valley {options}")
      expect refused.exit_code == exit_code and refused.stdout == ""
      expect refused.stderr.contains(fault) and read_file("gulch.valley") == dry_gulch
    }
  })
}

test "a level plain keeps all its snow, in a file from a Windows editor" with scenarios {
  plain = """
    # A level plain, where nothing melts
    title  Ice   Plain

    ground 0 500
    ground 120000 500
    climate -5 3 -20
    climate 5 3 -20
    rockfall 0 0 0
    stone -5 60500 Old one
    stone 2 30500 Middle
    stone 5 500 New
    landmark 45000 Cairn

    """
  expected = """
    Ice Plain, -5 to 5
    The front is 120,000 m from the valley's head.

    Ice, in cubic meters for each meter of the valley's width:
      fell as snow       3,600,000
      melted                     0
      left the valley            0
      remains            3,600,000

    Stones, of 3 that have fallen:
      on the ice                 1
      inside the ice             2
      on the ground              0

    There is no ridge of 15 or more stones.

    Marked stones:
      Old one fell at 60,500 m in -5, was buried in -2, and is now inside the ice at 60,500 m.
      Middle fell at 30,500 m in 2, was buried in 2, and is now inside the ice at 30,500 m.
      New fell at 500 m in 5, and is now on the ice at 500 m.

    Landmarks:
      Cairn at 45,000 m: under ice -4 to 5; up to 30 m deep.

    """
  with_file("plain.valley", plain.replace("\n", "\r\n"), () => {
    expect run_command("plain.valley --report") == CommandResult { stdout: expected }
  })
}

test "ice that leaves the valley takes its stones to the foot" with scenarios {
  spill = """
    ground 0 1600
    ground 3000 1000
    climate 0 3 -9
    climate 150 3 -9
    rockfall 2000 2500 30
    stone 60 2400 Drifter

    """
  expected = """
    The glacier's conveyor belt, 0 to 150
    The front is 3,000 m from the valley's head.

    Ice, in cubic meters for each meter of the valley's width:
      fell as snow       1,350,000
      melted                     0
      left the valley    1,033,943
      remains              316,057

    Stones, of 31 that have fallen:
      on the ice                 0
      inside the ice             1
      on the ground             30

    There is no ridge of 15 or more stones.

    Marked stones:
      Drifter fell at 2,400 m in 60, was buried in 60, and was carried to the valley's foot.

    """
  with_file("spill.valley", spill, () => {
    expect run_command("spill.valley --report") == CommandResult { stdout: expected }
  })
}

// The picture is 4 MB, so only its digest is kept. A change that's meant to alter it needs a new
// one, which `sha256sum` gives.
test "a talk with eight marked stones is drawn the same, byte for byte" with scenarios {
  stones = """
    stone 1550 600 Ruby
    stone 1600 700 Amber
    stone 1650 500 Jade
    stone 1700 900 Pearl
    stone 1800 640 Opal
    stone 1860 1200 Onyx
    stone 1900 800 Topaz
    stone 1950 400 The great boulder

    """
  with_file("crowd.valley", bear + stones, () => {
    expect run_command("crowd.valley --from 1850 --year 2025 -o crowd.svg") == CommandResult {}
    svg = read_file("crowd.svg") else panic("it was saved")
    expect codec.hex(sha256.sha256(svg))
      == "9fe131f2a7ac8aa8cb77015541bcf2889900b862abd72a07c98f81880e244d49"
  })
}
