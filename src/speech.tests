import clock { FakeRandom }
import ./command
import ./room { Room, game_in }
import ./roster { ClientId }
import ./seating

type NameSize = Int where 1 <= it <= 16

// A word that's one character over and over, and then another.
data Word { first: Character, count: Int where 0 <= it <= 90, last: Character }

table Character | text: Str {
  letter        | "a"
  bracket       | "<"
  no_break      | "\u{a0}"
  wide_space    | "\u{3000}"
  emoji         | "\u{1f47d}"
}

// Breaks up a message as NOTES.md says, a word and a character at a time.
fn plain_lines(mark: Str, words: [Text]) -> List<Text> {
  var lines = List<Text>()
  for word in words {
    if lines.last() is some(line) and "{line} {word}".size <= 79 {
      lines[lines.size - 1].add(" {word}")
      continue
    }

    lines.push(mark)
    for char in word.chars {
      if "{lines[lines.size - 1]}{char}".size > 79 { lines.push(mark) }
      lines[lines.size - 1].push_char(char)
    }
  }

  lines
}

test "each line of talk names its speaker and fits, and together they're what was said" (
  name_size: NameSize,
  is_whisper: Bool,
  first: Word,
  rest: List<Word>,
) {
  var room = Room("den", 0)
  with Random = FakeRandom { seed: 1 } {
    for seat in 0..5 { _ = room.join(ClientId(seat), "{seat}".repeat(name_size)) }
    _ = room.handle(ClientId(0), :start, Clock.monotonic())
  }

  speaker = seating.seats(5).first_where(seat => game_in(room)?.is_visitor(seat) == true)
    else panic("every game has a visitor")
  mark = "{if is_whisper { "(secret) " } else { "" }}<{room.names()[speaker]}> "

  words = ([first] + rest).map(word => "{word.first.text.repeat(word.count)}{word.last.text}")
  typed = "{if is_whisper { "whisper" } else { "say" }}  {words.join(" \t")} "
  :at_table(request) = command.parse(typed) else panic("that wasn't talk")
  letters = room.handle(ClientId(speaker), request, Clock.monotonic())
  expect letters.size == if is_whisper { 2 } else { 5 }
  for letter in letters {
    lines = letter.text.lines()
    expect lines.all(line => line.starts_with(mark) and line.size <= 79)
    expect lines.map(line => line[mark.size..]).join("").replace(" ", "") == words.join("")
    expect letter.text == plain_lines(mark, words).join("\n")
  }

  labelled = plain_lines(mark.replace("<", "[round 1] <"), words)
  recalled = room.handle(ClientId(speaker), :move(:recall), Clock.monotonic())
  expect recalled[0].text == "The latest talk:\n{labelled.join("\n")}"
}
