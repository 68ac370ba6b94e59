// Lays out every report so far, so that players can compare lists without taking notes.
import unicode
import ./command { Name }
import ./features { Feature }
import ./meeting { Report }

// Has a row for each report, grouped by the player that it's about.
pub fn draw(names: [Name], reports: [Report]) -> Text {
  if reports.is_empty() { return "Nothing has been reported yet." }

  var rows: List<List<Text>> = [
    row("about", "round", Feature.all.map(each => copy each.name), "says"),
  ]
  for seat, name in names {
    for at, said in reports.filter(report => report.inspection.target == seat) {
      inspection = said.inspection
      cells = Feature.all.map(feature => {
        copy if feature == inspection.feature { feature.word(said.value) } else { "." }
      })

      about = if at == 0 { name[..] } else { "" }
      rows.push(row(about, "{inspection.round}", cells, names[inspection.inspector]))
    }
  }

  unicode.format_table(rows, []).trim_end()
}

fn row(about: Str, round: Str, cells: List<Text>, reporter: Str) -> List<Text> {
  var line: List<Text> = [about, round]
  line.extend(cells)
  line.push(reporter)
  line
}
