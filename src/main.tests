// These tests run the real main on a simulated machine.
import server/scenarios { CommandResult, run_command }

const short_valley = """
  title Short
  ground 0 900
  ground 1200 600
  climate 1900 2 2
  climate 1910 2 2
  """

fn with_tool(scene: fn()) {
  scenarios.run(main, autostart: false, files: [("short", short_valley)], scene)
}

fn refusal(message: Str) -> CommandResult {
  CommandResult { exit_code: 2, stderr: "glacier: {message}\n" }
}

test "a valley is read from a file or from standard input" with scenarios {
  with_tool(() => {
    expect run_command("short").stdout.starts_with("Short, 1900 to 1910\n")
    expect run_command("-", input: short_valley) == run_command("short")
  })
}

test "bad input is refused, and says where" with scenarios {
  with_tool(() => {
    expect run_command("missing") == refusal("\"missing\": no such file or folder")
    expect run_command("-", input: "\nground 0") == refusal("-:2: expected: ground DISTANCE HEIGHT")
    expect run_command("-", input: "") == refusal("-: the valley needs at least two ground lines")
  })
}
