// Splits what an application prints into lines, and keeps just the start of a long one.

const max_line_bytes = 64 << 10

// `start` is the line so far. While `is_cut`, the rest of a long line is being passed over.
pub type Lines { start: List<u8> = [], is_cut: Bool = false }
  // However much is printed, this is all that's kept of it.
  claim @start.size <= max_line_bytes

pub fn Lines.new() -> Lines { Lines {} }

// Returns the lines that these bytes end, without their LF or CR LF. A long line ends where it's
// cut, so it doesn't wait for a newline that may never come.
pub fn Lines.add(edit self, bytes: [u8]) -> List<List<u8>> {
  claim every line in result { line.size <= max_line_bytes }

  var ended = List<List<u8>>()
  for byte in bytes {
    if @is_cut {
      @is_cut = byte != '\n'
    } else if byte == '\n' or @start.size == max_line_bytes {
      if @start.last() == '\r' { @start.pop() }
      ended.push(replace(edit @start, []))
      @is_cut = byte != '\n'
    } else {
      @start.push(byte)
    }
  }

  ended
}
