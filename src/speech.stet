// Breaks what a player says into lines that an 80-column terminal won't wrap, so that no row of it
// can pass for the server's, or for another player's.
import ./command { Name }

const max_line_size = 79

pub fn say(name: Name, message: Str) -> Text { marked_lines("<{name}> ", message).join("\n") }

pub fn whisper(name: Name, message: Str) -> Text {
  marked_lines("(secret) <{name}> ", message).join("\n")
}

// The words of `message` have single spaces between them, as `command.parse` leaves them.
fn marked_lines(mark: Str, message: Str) -> List<Text> {
  // There has to be room for any one character.
  proved require mark.size + 4 <= max_line_size

  width = max_line_size - mark.size
  var lines = List<Text>(), rest = message
  while rest.size > width {
    if rest.bytes[..width + 1].find_last(' ') is some(space) {
      lines.push("{mark}{rest[..space]}")
      rest = rest[space + 1..]
    } else {
      start_of_word = rest.first_bytes(width)
      lines.push("{mark}{start_of_word}")
      rest = rest[start_of_word.size..]
    }
  }

  lines + ["{mark}{rest}"]
}
