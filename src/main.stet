// The command line. Only this module reads or prints anything.
must only panic explicitly

import cli
import io
import system
import ./check
import ./digits
import ./drafts
import ./notes
import ./number { Number }
import ./pattern
import ./report
import ./sheet
import ./word_list { WordList }
import ./words

// Helps to write poems whose word lengths spell a number's digits, with ten letters for 0.
// A NUMBER is written as in 22/7, sqrt:2 or sqrt:1990-07-14 (the root of 19900714).
type Command =
  | digits(number: Text, DigitsOptions)    // print the number's digits
  | pattern(number: Text, PatternOptions)  // print a blank for each word
  // find the slips in a draft, from a file or standard input
  | check(number: Text, draft: cli.FileOrDash?, CheckOptions)
  // print a draft with its slips made good, and a blank for each word to write
  | mend(number: Text, draft: cli.FileOrDash?, MendOptions)

type Count = Int where it >= 1

data DigitsOptions {
  count: Count = 30,  // how many digits
}

data PatternOptions {
  count: Count = 30,    // how many words
  per_line: Count = 6,  // how many words on each line
}

data CheckOptions {
  count: Count?,           // how many words the finished poem has
  words: cli.File?,        // the word list to suggest from
  suggestions: Count = 5,  // the most words to suggest for a slip
}

data MendOptions {
  count: Count,  // how many words the finished poem has
}

Command is cli.Cli
CheckOptions is cli.Cli { count as "-n --count", words as "-w --words FILE" }
DigitsOptions is cli.Cli { count as "-n --count" }
MendOptions is cli.Cli { count as "-n --count" }
PatternOptions is cli.Cli { count as "-n --count" }

// Why a command couldn't do its job, in words for the user.
type Failure { message: Text }

const exit_not_passed: u8 = 1  // The poem has slips, or is unfinished.
const exit_failure: u8 = 2

fn read_number(text: Str) -> Number {
  number.parse(text) catch problem {
    fail Failure { message: "can't use \"{text}\" as the number: {problem.message}" }
  }
}

// Reads standard input if there's no path.
fn read_text(path: Path?, name: Str) -> Text {
  bytes = io.reader_or_stdin(path).read_all() catch e {
    fail Failure { message: "can't read {name}: {e}" }
  }

  bytes.into_text() else fail Failure { message: "can't read {name}: it isn't UTF-8 text" }
}

// No command ignores a draft's notes until it knows that they hide no verse.
claim before notes.emptied(draft) { notes.first_hiding_verse(draft) returned none }

fn read_draft_text(path: Path?) -> Text {
  text = read_text(path, "the draft")
  line = notes.first_hiding_verse(text) else return text
  problem = "the note on line {line} goes on after a lone CR or a soft line break"
  fail Failure {
    message: "can't read the draft: {problem}, so end the note with an ordinary line break",
  }
}

fn print(text: Str) {
  claim if succeeds { io.printed() == text.bytes }

  io.with_stdout(add => add(text)) catch e {
    fail Failure { message: "the output is incomplete: {e}" }
  }
}

fn run_check(target: Number, file: Path?, options: CheckOptions) -> u8 {
  // The draft that's checked is the one that was read, without the text of its notes.
  claim before check.check(draft, against, order) {
    against == target and order == options.count and any read_text(path, _) returned text {
      identical(path, file)
        and draft == drafts.read_draft(notes.emptied(text), with_blanks: order is not none)
    }
  }

  // The exit code and the report both come from that check, and nothing else is printed.
  claim if succeeds {
    any check.check(draft, _, _) returned checked {
      result == (if checked.passes(draft) { 0 } else { 1 })
        and any report.write(shown, reported, _) returned page {
          shown == draft and reported == checked and io.printed() == page.bytes
        }
    }
  }

  var suggesting: report.Suggesting? = none
  if options.words is some(list_file) {
    list = WordList.new(words.split(read_text(list_file.path(), "the word list")))
    suggesting = report.Suggesting { list, limit: options.suggestions }
  }

  poem = notes.emptied(read_draft_text(file))
  draft = drafts.read_draft(poem, with_blanks: options.count is not none)
  checked = check.check(draft, target, options.count)
  print(report.write(draft, checked, suggesting))
  if checked.passes(draft) { 0 } else { exit_not_passed }
}

fn run(command: Command) -> u8 {
  claim if succeeds and command is :digits(text, options) {
    io.printed() == "{digits.expand(number.parse(text), options.count).text()}\n".bytes
  }

  claim if succeeds and command is :pattern(text, options) {
    io.printed() is some(page)
      and pattern.blanks_in(page)
        == digits.lengths_for(digits.expand(number.parse(text), options.count).digits)
  }

  claim if succeeds and command is :check(text, file, options) {
    any run_check(target, path, given) returned code {
      target == number.parse(text)
        and identical(path, file?.path())
        and given.count == options.count
        and result == code
    }
  }

  claim if succeeds and command is :mend(text, file, options) {
    result == 0 and any read_text(path, _) returned draft {
      identical(path, file?.path()) and any sheet.mend(given, target, order) returned page {
        given == draft
          and target == number.parse(text)
          and order == options.count
          and io.printed() == page.bytes
      }
    }
  }

  match command {
    :digits(text, options) => {
      expansion = digits.expand(read_number(text), options.count)
      print("{expansion.text()}\n")
      0
    }
    :pattern(text, options) => {
      expansion = digits.expand(read_number(text), options.count)
      print(pattern.draw(expansion.digits, options.per_line))
      0
    }
    :check(text, file, options) => run_check(read_number(text), file?.path(), options)
    :mend(text, file, options) => {
      target = read_number(text)
      print(sheet.mend(read_draft_text(file?.path()), target, options.count))
      0
    }
  }
}

fn main() -> u8 {
  command = cli.read<Command>("poem") catch e { return cli.report(e) }
  run(command) catch failure {
    io.report(exit_failure, "poem: {system.unquoted_line(failure.message)}")
  }
}
