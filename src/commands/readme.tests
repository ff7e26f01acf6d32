// Runs the examples in README.md on the files in demo/.
import server/scenarios { CommandResult, run_command, write_file }
import ../main { with_tool }

const readme: [u8] = embed "../../README.md"
const demo = embed "../../demo/"

data Example { command: Text, output: Text = "" }

// An example is an indented `$ poem` line, and its output runs up to the next one or to the prose.
fn examples_in(page: Str) -> List<Example> {
  var examples = List<Example>(), is_in_example = false
  for line in page.lines() {
    if line.strip_prefix("    $ poem ") is some(command) {
      examples.push(Example { command })
      is_in_example = true
    } else if is_in_example and (line.is_empty() or line.starts_with("    ")) {
      examples[examples.size - 1].output.add("{line.trim_prefix("    ")}\n")
    } else {
      is_in_example = false
    }
  }

  examples
}

test "the README's examples print what it shows" with scenarios {
  page = readme.utf8() else panic("README.md is UTF-8")
  examples = examples_in(page)
  expect examples.size == page.count("$ poem") and examples.size >= 3
  with_tool(() => {
    for (name, bytes) in demo { write_file("demo/{name}", bytes) }
    for example in examples {
      has_work_left =
        example.output.contains("Once mended") or example.output.contains("unfinished")
      expect run_command(example.command) == CommandResult {
        exit_code: if has_work_left { 1 } else { 0 },
        stdout: "{example.output.trim_end()}\n",
      }
    }
  })
}

fn demo_file(wanted: Str) -> Text {
  (_, bytes) = demo.first_where(((name, _)) => name == wanted) else panic("it's in demo/")
  bytes.utf8_lossy()
}

test "the README shows each draft as it is in demo/" {
  name = each("draft.txt", "titled.txt")
  shown = demo_file(name).lines().map(line => "    {line}\n").join("")
  expect readme.contains("demo/{name}:\n\n{shown}\n")
}

test "the demo draft is in step once it's mended as the README shows" with scenarios {
  poem = demo_file("draft.txt")
    .replace("as waited", "as I waited")
    .replace("train", "strain")
    .replace("the ", "")
  with_tool(() => {
    expect run_command("check sqrt:1990-07-14", input: poem) == CommandResult {
      stdout: "In step. The poem spells 4461.02163186864\nNext word lengths: 6 2 9 6 6\n",
    }
  })
}
