// These tests run the real main on a simulated machine.
import server/scenarios { CommandResult, read_file, run_command }

const short_valley = """
  title Short
  ground 0 900
  ground 1200 600
  climate 1900 2 2
  climate 1910 2 2
  """

fn with_tool(scene: fn()) {
  scenarios.run(main, autostart: false, files: [("short", short_valley)], scene)
}

fn refusal(message: Str) -> CommandResult {
  CommandResult { exit_code: 2, stderr: "glacier: {message}\n" }
}

test "a valley is read from a file or from standard input" with scenarios {
  with_tool(() => {
    expect run_command("short --report").stdout.starts_with("Short, 1900 to 1910\n")
    expect run_command("-", input: short_valley) == run_command("short")
  })
}

test "the report accounts for the ice and the stones" with scenarios {
  // Nothing melts, and ice this thin hardly moves. So 10 years of 1 m cover 1,200 m of ground.
  cold = """
    title Cold
    ground 0 600
    ground 1200 600
    climate 1900 1 -5
    climate 1920 1 -5
    rockfall 100 100 4
    stone 1903 500 Ann
    stone 1910 600 Bo
    stone 1911 700 Cy
    """
  expected = """
    Cold, 1900 to 1910
    The front is 1,200 m from the valley's head.

    Ice, in cubic meters for each meter of the valley's width:
      fell as snow          12,000
      melted                     0
      left the valley            1
      remains               11,999

    Stones, of 5 that have fallen:
      on the ice                 2
      inside the ice             3
      on the ground              0

    There is no ridge of 7 or more stones.

    Marked stones:
      Ann fell at 500 m in 1903, was buried in 1903, and is now inside the ice at 500 m.
      Bo fell at 600 m in 1910, and is now on the ice at 600 m.
      Cy won't fall until 1911.

    """
  with_tool(() => {
    expect run_command("- --report --year 1910 --ridge-stones 7", input: cold)
      == CommandResult { stdout: expected }
  })
}

test "the picture is printed or saved, and a still has no animation" with scenarios {
  with_tool(() => {
    printed = run_command("short").stdout
    expect printed.starts_with("<svg ")
      and printed.ends_with("</svg>\n")
      and printed.contains("<animate")
    expect run_command("short -o a.svg") == CommandResult {} and read_file("a.svg") == printed
    expect not run_command("short --still").stdout.contains("<animate")
    expect run_command("short --year 1900") == run_command("short --year 1900 --still")
  })
}

test "the valley file is never overwritten, and a failed save is reported" with scenarios {
  with_tool(() => {
    expect run_command("short -o ./short") == refusal("--out is the valley file itself")
    expect read_file("short") == short_valley
    expect run_command("short -o no/a.svg").exit_code == 3
  })
}

test "bad input is refused, and says where" with scenarios {
  with_tool(() => {
    expect run_command("missing") == refusal("\"missing\": no such file or folder")
    expect run_command("-", input: "\nground 0") == refusal("-:2: expected: ground DISTANCE HEIGHT")
    expect run_command("short --year 1911")
      == refusal("--year must be in the history, from 1900 to 1910")
    expect run_command("short --ridge-stones 0")
      == refusal("--ridge-stones must be at least 1 (see --help)")
    expect run_command("short --still --report")
      == refusal("choose only one of --still and --report (see --help)")
    expect run_command("-", input: "") == refusal("-: the valley needs at least two ground lines")
  })
}
