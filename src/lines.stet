// Splits a text into lines that keep their endings.

must only panic explicitly

// A line ends with LF or CR LF. A CR alone ends one only in a text that has no LF.
pub fn split(text: Str) -> List<Str> {
  claim result.flat_map(line => line.bytes) == text.bytes

  // Only the last line may lack its ending.
  spec mark = if text.has('\n') { u8('\n') } else { u8('\r') }
  claim every index, line in result {
    is_whole(line, mark)
      or (index == result.size - 1 and line.size > 0 and not line.bytes.has(mark))
  }

  ending: Ascii = if text.has('\n') { '\n' } else { '\r' }
  var lines = List<Str>(), rest = text
  while rest.cut(ending).1 is some(after) {
    invariant lines.flat_map(line => line.bytes) + rest.bytes == text.bytes
    invariant every line in lines { is_whole(line, mark) }

    lines.push(rest.first_bytes(rest.size - after.size))
    rest = after
  }

  if not rest.is_empty() { lines.push(rest) }
  lines
}

// Returns true if the line has the mark at its end, and nowhere else.
spec fn is_whole(line: [u8], mark: u8) -> Bool {
  line.last() == mark and not line[..line.size - 1].has(mark)
}

expect split("").is_empty()
expect split("a\r\n\nb\rc") == ["a\r\n", "\n", "b\rc"]
expect split("a\rb\r") == ["a\r", "b\r"]
