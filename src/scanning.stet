// What the built-in masks and the user's patterns share as they search a line.

// A part of a line, from `start` up to but not including `end`.
pub data Span { start: Size, end: Size }

pub const digits = ascii_set("0123456789")

// Whether `at` is between two digits, or between two letters.
pub fn is_inside_run(line: [u8], at: Size) -> Bool {
  (some(before), some(after)) = (line.get(at - 1), line.get(at)) else return false
  (before.is_digit() and after.is_digit()) or (before.is_letter() and after.is_letter())
}
