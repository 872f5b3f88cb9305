// Writes calls as strace prints them, from a form that's easier to read.

// Puts what's in 'quotes' or <brackets> in hex.
pub fn in_hex(line: Str) -> Text {
  var printed = "", is_inside = false
  for byte in line.bytes {
    if byte is '\'' | '<' | '>' {
      is_inside = not is_inside
      printed.push_char(if byte == '\'' { '"' } else { Char(byte) })
    } else if is_inside {
      printed.add("\\x{Int(byte).hex(2)}")
    } else {
      printed.push_char(Char(byte))
    }
  }

  printed
}
