import clock { FakeRandom }

const names: List<Name> = ["a", "b", "c", "d", "e", "f", "g", "h", "i"]

type Choice = Int where 0 <= it < 8

// Generated random numbers lean toward zero, so with them a deal has to draw each list many times.
fn deal_nine(seed: u32) -> Family {
  with Random = FakeRandom { seed } { return family.deal(9) }
}

// Reads a drawing as a player would, by following each mistake down from the root. Returns a line
// for each copy, that says who took it, from whom, and what their whole list then was.
fn read_back(drawing: Str) -> List<Text> {
  var path = List<(Text, Text)>(), copies = List<Text>()
  for line in drawing.lines() {
    (label, rest) = line.cut_text(": ")
    detail = rest else panic("every line has a colon")
    (indent, wearer) = label.cut_text("- ")
    if wearer is none {
      path = [(copy label, copy detail)]
      continue
    }

    path.truncate(indent.size / 3)
    (source, inherited) = path.last() else panic("every copy is below something")
    [feature, was, _, became] = detail.words().list() else panic("a mistake is four words")
    [name, _, _, round] = (wearer else "").words().list() else panic("a wearer is four words")
    expect inherited.contains("{feature} {was}")
    list = inherited.replace("{feature} {was}", "{feature} {became}")
    copies.push("{round} {name} from {source}: {list}")
    path.push((copy name, list))
  }

  copies
}

test "the tree tells how every list came about" (moves: List<(Choice, Choice)>, seed: u32) {
  var secrets = deal_nine(seed)
  visitors = secrets.visitors()
  var happened = secrets.copies.map(made => {
    list = wording.looks(secrets.looks_of(made.visitor))
    "1 {names[made.visitor]} from {names[made.source]}: {list}"
  })

  for at, (who, whom) in moves {
    visitor = visitors[who % 3]
    source = (visitor + 1 + whom) % 9
    secrets.take_copy(visitor, source, at + 2)
    list = wording.looks(secrets.looks_of(visitor))
    happened.push("{at + 2} {names[visitor]} from {names[source]}: {list}")
  }

  expect read_back(draw(names, secrets, [])).sorted() == happened.sorted()
}
