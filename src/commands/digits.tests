import server/scenarios { CommandResult, run_command }
import ../main { with_tool }

test "digits prints a number's digits" with scenarios {
  with_tool(() => {
    expect run_command("digits 22/7 -n 7") == CommandResult { stdout: "3.142857\n" }
    expect run_command("digits sqrt:2 -n 5") == CommandResult { stdout: "1.4142\n" }
    expect run_command("digits 2/3") == CommandResult { stdout: ".{"6".repeat(30)}\n" }
    expect run_command("digits sqrt:1/1000 -n 12") == CommandResult { stdout: ".031622776601\n" }
    expect run_command("digits sqrt:1990-07-14 -n 3") == CommandResult { stdout: "446…\n" }
  })
}
