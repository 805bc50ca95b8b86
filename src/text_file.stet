// Cuts a file into tidy, numbered lines. The evening's file and the list of bookings are both read
// this way.

import unicode
import ./spelling

// Something in a file that the office has to correct.
pub data Mistake { line: Int, message: Text }

// Passes on each line that isn't blank or a comment, with its number.
pub fn for_each_line(file: [u8], handle: fn(Str, Int) fails Mistake) {
  for_each_line_or_comment(file, (text, line) => {
    if not is_comment_line(text) { handle(text, line) }
  })
}

pub fn for_each_line_or_comment(file: [u8], handle: fn(Str, Int) fails Mistake) {
  plain = file.replace("\r\n", "\n").replace("\r", "\n")
  for index, bytes in plain.split('\n').list() {
    line = index + 1
    decoded = bytes.utf8() else fail Mistake { line, message: "the file has to be saved as UTF-8" }
    for typed in unicode.split_where(decoded, is_pasted_break) {
      text = spelling.tidy(typed)
      if text.is_empty() { continue }
      if not is_comment_line(text) {
        refuse_control_characters(text, line)
        refuse_trailing_comment(text, line)
      }

      handle(text, line)
    }
  }
}

pub fn is_comment_line(text: Str) -> Bool { text.starts_with("#") }

// These come with text that's pasted from a word processor. They end a line, but editors don't
// count them in their line numbers.
fn is_pasted_break(character: Char) -> Bool {
  character is '\u{B}' | '\u{C}' | '\u{85}' | '\u{2028}' | '\u{2029}'
}

fn refuse_control_characters(text: Str, line: Int) {
  if text.char_list().any(character => character.is_unsafe_to_print()) {
    fail Mistake { line, message: "there's a control character in this line" }
  }
}

// A "#" begins a comment, unless it's a number sign, as in "Room #4".
fn refuse_trailing_comment(text: Str, line: Int) {
  if text.split('#').list()[1..].any(after => after.get(0) is not some('0'..='9')) {
    fail Mistake {
      line,
      message: `a comment needs its own line, and any other "#" a digit after it`,
    }
  }
}
