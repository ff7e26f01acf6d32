// These tests run the real main on a simulated machine.
import server/scenarios { CommandResult, run_command }

fn with_tool(scene: fn()) { scenarios.run(main, autostart: false, scene) }

fn refusal(message: Str) -> CommandResult {
  CommandResult { exit_code: 2, stderr: "poem: {message}\n" }
}

test "digits prints a number's digits" with scenarios {
  with_tool(() => {
    expect run_command("digits 22/7 -n 7") == CommandResult { stdout: "3.142857\n" }
    expect run_command("digits sqrt:2 -n 5") == CommandResult { stdout: "1.4142\n" }
    expect run_command("digits 2/3") == CommandResult { stdout: ".{"6".repeat(30)}\n" }
  })
}

test "pattern prints a blank for each digit" with scenarios {
  with_tool(() => {
    expect run_command("pattern sqrt:1990-07-14 -n 6 --per-line 4") == CommandResult {
      stdout: "____ ____ ______ _\n4    4    6      1\n\n__________ __\n0          2\n",
    }

    expect run_command("pattern 1/7 --per-line 0").exit_code == 2
  })
}

test "a bad number or count is refused" with scenarios {
  with_tool(() => {
    expect run_command("digits 1/0")
      == refusal("can't use \"1/0\" as the number: a fraction can't be over zero")
    expect run_command("digits 1/7 -n 0").exit_code == 2
  })
}
