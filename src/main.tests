// Runs the real main on a simulated machine. What it refuses is tested here, and the rest of each
// command in commands/.
import server/scenarios { CommandResult, run_command }

pub fn with_tool(scene: fn()) {
  scenarios.run(
    main,
    autostart: false,
    files: [("draft", "I knew a bird\n"), ("words", "moon\nI\nsea\nspar\nwren\n")],
    scene,
  )
}

pub fn refusal(message: Str) -> CommandResult {
  CommandResult { exit_code: 2, stderr: "poem: {message}\n" }
}

// What `check` prints for a poem that doesn't pass.
pub fn not_passed(lines: [Str]) -> CommandResult {
  CommandResult { exit_code: 1, stdout: "{lines.join("\n")}\n" }
}

test "a bad number or count is refused" with scenarios {
  with_tool(() => {
    expect run_command("digits 1/0")
      == refusal("can't use \"1/0\" as the number: a fraction can't be over zero")
    expect run_command("digits sqrt:1990-02-29") == refusal(
      "can't use \"sqrt:1990-02-29\" as the number: a date has to be a real one, written as YYYY-MM-DD"
    )
    expect run_command("digits 1/7 -n 0").exit_code == 2
  })
}

test "a draft that can't be read is refused" with scenarios {
  with_tool(() => {
    expect run_command("check 1/7 lost")
      == refusal("can't read the draft: \"lost\": no such file or folder")
    expect run_command("check 1/7", input: [0xe9])
      == refusal("can't read the draft: it isn't UTF-8 text")
  })
}

test "mend refuses a bad argument, an unreadable draft or no order" with scenarios {
  with_tool(() => {
    for command in ["mend sqrt:2", "mend sqrt:2 -n 0", "mend 1/0 -n 4", "mend sqrt:2 lost -n 4"] {
      refused = run_command(command, input: "I knew a song\n")
      expect refused.exit_code == 2 and refused.stdout == ""
    }

    expect run_command("mend 1/7 -n 4", input: [0xe9])
      == refusal("can't read the draft: it isn't UTF-8 text")
  })
}
