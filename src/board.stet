// Lays out every report and declaration so far, so that players can compare lists without taking
// notes.
import unicode
import ./command { Name }
import ./features { Detail, Feature }
import ./meeting { Declaration, Report }
import ./seating { Seat }

// What one row says of a player's list.
data Entry { round: Int, details: List<Detail>, speaker: Seat }

// Has a row for each report, and one for all that a player declared in a round. They're grouped by
// the player that they're about.
pub fn draw(names: [Name], reports: [Report], declarations: [Declaration]) -> Text {
  if reports.is_empty() and declarations.is_empty() { return "Nothing has been reported yet." }

  var rows: List<List<Text>> = [
    row("about", "round", Feature.all.map(each => copy each.name), "says"),
  ]
  for seat, name in names {
    // The sort is stable, so a round's declarations stay ahead of its reports.
    entries = declared_by(seat, declarations) + reported_of(seat, reports)
    for at, entry in entries.sorted_by(each => each.round) {
      cells = Feature.all.map(feature => {
        copy (entry.details.first_where(detail => detail.feature == feature)?.word() else ".")
      })

      about = if at == 0 { name[..] } else { "" }
      rows.push(row(about, "{entry.round}", cells, names[entry.speaker]))
    }
  }

  unicode.format_table(rows, []).trim_end()
}

fn declared_by(speaker: Seat, declarations: [Declaration]) -> List<Entry> {
  own = declarations.filter(said => said.speaker == speaker)
  own.chunks_by(said => said.round).map(together => {
    Entry { round: together[0].round, details: together.map(said => said.detail), speaker }
  })
}

fn reported_of(target: Seat, reports: [Report]) -> List<Entry> {
  reports.filter(said => said.inspection.target == target).map(said => {
    detail = Detail { feature: said.inspection.feature, value: said.value }
    Entry { round: said.inspection.round, details: [detail], speaker: said.inspection.inspector }
  })
}

fn row(about: Str, round: Str, cells: List<Text>, speaker: Str) -> List<Text> {
  var line: List<Text> = [about, round]
  line.extend(cells)
  line.push(speaker)
  line
}
