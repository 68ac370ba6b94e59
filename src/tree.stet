// Draws the family tree of mistakes.
import ./command { Name }
import ./family { Family }
import ./points
import ./seating { Seat }
import ./tracing { Notebook }
import ./wording

// Each original is a root. Below each list come the copies that were taken of it, oldest first.
pub fn draw(names: [Name], secrets: Family, notebooks: [Notebook]) -> Text {
  var lines = List<Text>()
  for seat in secrets.originals() {
    lines.push("{names[seat]}: {wording.looks(secrets.looks_of(seat))}")
    lines.append(branches(names, secrets, notebooks, seat, none, "  "))
  }

  lines.join("\n")
}

// Draws the descendants of the list that `source` had as the copy `parent`, or as an original.
// allow(may-not-terminate): a copy always comes later in the record than its parent.
fn branches(
  names: [Name],
  secrets: Family,
  notebooks: [Notebook],
  source: Seat,
  parent: Size?,
  indent: Str,
) -> List<Text> {
  var children = List<Size>()
  for at, made in secrets.copies {
    if made.source == source and made.parent == parent { children.push(at) }
  }

  var lines = List<Text>()
  for at in children {
    made = secrets.copies[at]
    feature = made.mistake()
    was = feature.word(made.source_looks.value(feature))
    became = feature.word(made.looks.value(feature))
    (branch, trunk) = if at == children.last() { ("`- ", "   ") } else { ("|- ", "|  ") }
    wearer = "{names[made.visitor]} in round {made.round}"
    tracers = points.tracers(notebooks, made)
    mark = if tracers.is_empty() { "" } else { " (traced by {wording.name_list(names, tracers)})" }
    lines.push("{indent}{branch}{wearer}: {feature.name} {was} -> {became}{mark}")
    lines.append(branches(names, secrets, notebooks, made.visitor, at, "{indent}{trunk}"))
  }

  lines
}
