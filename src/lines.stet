// The lines of a text, in terms of its bytes. The scan's claims are stated in these.

// Returns the number of the line that a byte is in, counted from 0.
pub spec fn number_at(text: [u8], at: Int) -> Int {
  text[..at.clamp(0, text.size)].count(byte => byte == '\n')
}

// True if the line with this number starts here.
pub spec fn is_start(text: [u8], at: Int, number: Int) -> Bool {
  0 <= at <= text.size and (at == 0 or text[at - 1] == '\n') and number_at(text, at) == number
}

// Returns the line that starts here, without its line feed.
pub spec fn line_at(text: [u8], start: Int) -> [u8] {
  text[start.clamp(0, text.size)..].cut('\n').0
}

// The last line needn't end with a line feed.
pub spec fn count(text: [u8]) -> Int {
  number_at(text, text.size) + Int(text.size > 0 and text[text.size - 1] != '\n')
}

pub proof fn number_steps(text: [u8], at: Int) {
  require 0 <= at < text.size
  claim number_at(text, at + 1) == number_at(text, at) + Int(text[at] == '\n')
}

pub proof fn numbers_rise(text: [u8], first: Int, last: Int) {
  require 0 <= first <= last <= text.size
  claim number_at(text, first) <= number_at(text, last)
  claim (number_at(text, first) == number_at(text, last))
    == every at in first..last { text[at] != '\n' }
}

// A line's start comes before each of its bytes, and after those of all earlier lines.
pub proof fn start_is_first(text: [u8], start: Int, number: Int, at: Int) {
  require is_start(text, start, number), 0 <= at <= text.size
  claim (at < start) == (number_at(text, at) < number)
}

pub proof fn one_start(text: [u8], start: Int, other: Int, number: Int) {
  require is_start(text, start, number), is_start(text, other, number)
  claim start == other
}

pub proof fn line_between(text: [u8], start: Int, next: Int, number: Int) {
  require is_start(text, start, number), is_start(text, next, number + 1)
  claim start < next and line_at(text, start) == text[start..next - 1]
  claim every at in start..next { number_at(text, at) == number }
}
