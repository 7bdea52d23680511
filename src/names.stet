// The names of files inside the folder under review.
import system
import unicode

// A path from the top of the folder, such as logs/run.log, as `system.decode_file_name` spells it.
pub type Name = Text

pub const top = "."

pub fn join(folder: Str, entry: Str) -> Name {
  if folder == top { entry } else { "{folder}/{entry}" }
}

pub fn last_part(name: Str) -> Str { name.cut_last('/').1 else name }

// Accepts the other ways to spell a name, such as ./logs/ for logs.
pub fn tidy(typed: Str) -> Name {
  parts = typed.split('/').filter(part => part != "" and part != ".")
  if parts.is_empty() { top } else { parts.join("/") }
}

// A name is from the top of the folder, so one that starts with a slash is a mistake.
pub fn parse(typed: Str) -> Name? {
  if typed.is_empty() or typed.starts_with("/") { none } else { tidy(typed) }
}

// Whether `name` is `outer`, or is beneath it.
pub fn covers(outer: Str, name: Str) -> Bool {
  claim result == (outer == "." or name == outer or name.bytes.starts_with(outer.bytes + ['/']))

  outer == top or name == outer or (name.get(outer.size) == '/' and name.starts_with(outer))
}

pub fn parent(name: Str) -> Str? {
  if name == top { return none }

  (folder, last) = name.cut_last('/')
  if last is none { top } else { folder }
}

// Quotes a name as bash would read it, so that it can't pass for another name or a line of the
// report, or control the terminal, and so that the reviewer can paste it into a command.
pub fn show(name: Str) -> Text {
  if name.chars.all(char => is_plain(char)) { return name }
  if not name.chars.any(char => needs_escape(char)) { return "'{name}'" }

  var shown = "$'"
  for char in name.chars {
    if needs_escape(char) or char == '\\' {
      for byte in system.raw_name_bytes("{char}") { shown.add("\\x{Int(byte).hex(2)}") }
    } else {
      shown.push_char(char)
    }
  }

  shown + "'"
}

fn needs_escape(char: Char) -> Bool {
  char.is_unsafe_to_print() or is_invisible(char) or char == '\''
}

fn is_invisible(char: Char) -> Bool {
  (char.is_space() and char != ' ') or unicode.is_default_ignorable(char)
}

fn is_plain(char: Char) -> Bool {
  if Int(char) >= 0x80 { return not needs_escape(char) }
  char is 'a'..='z' | 'A'..='Z' | '0'..='9' | '.' | '_' | '-' | '/' | '+' | '=' | ':' | '@' | '%'
}
