// Splits a text into lines that keep their endings.

must only panic explicitly

// A line ends with LF or CR LF. A CR alone ends one only in a text that has no LF.
pub fn split(text: Str) -> List<Str> {
  claim result.flat_map(line => line.bytes) == text.bytes

  ending: Ascii = if text.has('\n') { '\n' } else { '\r' }
  var lines = List<Str>(), rest = text
  while rest.cut(ending).1 is some(after) {
    invariant lines.flat_map(line => line.bytes) + rest.bytes == text.bytes

    lines.push(rest.first_bytes(rest.size - after.size))
    rest = after
  }

  if not rest.is_empty() { lines.push(rest) }
  lines
}

expect split("").is_empty()
expect split("a\r\n\nb\rc") == ["a\r\n", "\n", "b\rc"]
expect split("a\rb\r") == ["a\r", "b\r"]
