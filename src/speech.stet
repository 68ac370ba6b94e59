// Breaks what a player says into lines that an 80-column terminal won't wrap, so that no row of it
// can pass for the server's, or for another player's.

const max_line_size = 79

// The words of `message` have single spaces between them, as `command.parse` leaves them.
pub fn marked_lines(mark: Str, message: Str) -> List<Text> {
  proved require mark.size + 4 <= max_line_size

  claim terminates

  // Every line names its speaker, and fits.
  claim every line in result { line.starts_with(mark) and line.size <= 79 }

  // Between them, the lines have all that was said, in order, and nothing else.
  claim without_spaces(after_marks(result, mark)) == without_spaces(message.bytes)

  var lines = List<Text>(), rest = message
  while not rest.is_empty() {
    invariant without_spaces(after_marks(lines, mark)) + without_spaces(rest.bytes)
      == without_spaces(message.bytes)
    decreases rest.size

    (first, later) = first_line(rest, max_line_size - mark.size)
    lines.push("{mark}{first}")
    rest = later
  }

  lines
}

// Returns as much of `text` as belongs on one line, and what's left.
fn first_line(text: Str, width: Int) -> (Str, Str) {
  // There has to be room for any one character.
  proved require width >= 4

  claim result.0.size <= width and (text.is_empty() or result.1.size < text.size)
  claim without_spaces(result.0.bytes) + without_spaces(result.1.bytes)
    == without_spaces(text.bytes)

  if text.size > width and text.bytes[..width + 1].find_last(' ') is some(space) {
    return (text[..space], text[space + 1..])
  }

  first = text.first_bytes(width)
  (first, text[first.size..])
}

spec fn after_marks(lines: [Text], mark: Str) -> [u8] {
  lines.flat_map(line => line.bytes[min(mark.size, line.size)..])
}

spec fn without_spaces(bytes: [u8]) -> [u8] { bytes.filter(byte => byte != ' ') }
