// How a key, a value or a name is printed.
import shlex

// Returns a word on one line, which a script reads back as this text.
pub fn quote(text: Str) -> Text {
  if not text.chars.any(needs_escape) { return shlex.quote(text) }

  var quoted = "$'"
  for char in text.chars {
    match char {
      '\n' => quoted.add(`\n`)
      '\r' => quoted.add(`\r`)
      '\'' | '\\' => quoted.add("\\{char}")
      '\u{0}' => quoted.add("'{char}$'")  // It isn't allowed inside these quotes, even escaped.
      _ if needs_escape(char) => for byte in "{char}".bytes { quoted.add("\\x{byte.hex(2)}") }
      else => quoted.push_char(char)
    }
  }

  quoted + "'"
}

// True of what could end a line or drive a terminal.
fn needs_escape(char: Char) -> Bool { char.is_unsafe_to_print() and char is not ('\t' | '\u{0}') }
