// Drawn numbers and counts to run a command with.
import server/scenarios { run_command }
import ./poet

// A fraction with a small bottom has runs and cycles in its digits, so that readings often tie.
pub data Target { top: u16, bottom: u8, is_root: Bool }

pub fn Target.text(self) -> Text {
  "{if @is_root { "sqrt:" } else { "" }}{@top}/{Int(@bottom) + 1}"
}

pub type Amount = Int where 1 <= it <= 70

pub fn first_lengths(number: Str, count: Int) -> List<Int> {
  if count == 0 { return [] }
  poet.lengths_of(run_command("digits {number} -n {count}").stdout)
}
