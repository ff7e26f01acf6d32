// A stretch of a text, as its bytes from `start` up to `end`.
pub data Span { start: Size, end: Size }

pub fn Span.has(self, at: Size) -> Bool { @start <= at < @end }

pub fn Span.cut_from(self, text: Str) -> Str { cut_out(text, @start, @end) }

// For offsets that were found in this text, such as a word's.
pub fn cut_out(text: Str, start: Int, end: Int) -> Str {
  text.slice(start, end) else panic("a text is split in order, and between characters")
}
