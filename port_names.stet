// How a port's name is written in a summary, a problem or a failure.

part of remarker

// Every text shows a port's name through this. Any text can be a name, so one that isn't plain
// could pose as the words around it, and a line break or a terminal code could forge or hide lines.
fn written_name(name: Str) -> Text {
  if not name.is_empty() and name.bytes.all(is_plain) { return name }
  escaped = error.printable(name, max_bytes: Int.max_value()).replace(`"`, `\u{22}`)
  "\"{escaped}\""
}

fn is_plain(byte: u8) -> Bool {
  byte.is_letter() or byte.is_digit() or byte is '-' | '_' | '.' | '/' | ':'
}
