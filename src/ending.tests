import clock { FakeRandom }
import ./known_game { traced_game, vote_rightly }
import ./party { names, section }
import ./random_game { Plan, RandomGame }
import ./referee { Referee }
import ./seating

test "the reveal's sections come in order" {
  var party = traced_game()
  _ = party.send("ann", "declare fez")
  shown = vote_rightly(edit party).join("\n")
  sections = shown.split_text("\n\n").list()[1..]
  openings = [
    "== The lights",
    "Every report",
    "The false declarations",
    "player",
    "The points",
    "THE ",
  ]
  expect sections.size == openings.size
  for at, opening in openings { expect sections[at].starts_with(opening) }
}

test "the reveal shows every copy, lie and ballot as it was made, and the points that were earned" (
  plan: Plan,
) with Random = FakeRandom { seed: plan.seed } {
  var sample = RandomGame(plan)
  var outcome = sample.opening
  var referee = Referee(sample.party.game())
  sample.play((party, event) => { outcome = referee.oversee(edit party, event).0 })

  seats = seating.seats(plan.players)
  visitors = referee.visitors.map(seat => names[seat]).join(", ")
  has_committee_won = seats.all(seat => {
    referee.visitors.has(seat)
      or referee.visitors.all(visitor => referee.votes(seat) > referee.votes(visitor))
  })

  for seat in seats.filter(seat => sample.party.is_here(seat)) {
    lines = outcome.lines[seat]
    expect lines.filter_map(line => line.cut_text("- ").1.map(rest => copy rest)).sorted()
      == referee.copied.map(made => referee.branch(made)).sorted()
    expect lines.filter(line => line.starts_with("  Round "))
      == referee.lies + referee.false_declarations()
    expect lines.has("The false declarations:") == (referee.false_declarations() != [])
    expect lines.has("Every report was true.") == referee.lies.is_empty()

    rows = lines.map(line => line.words().list().join(" "))
    top = rows.find("player was votes named") else panic("no tally")
    expect rows[top + 1..top + 1 + plan.players] == seats.map(each => referee.row(each))
    expect lines.any(line => line.starts_with("THE COMMITTEE WINS")) == has_committee_won
    expect lines.any(line => line.starts_with("THE VISITORS WIN")) != has_committee_won
    expect lines.any(line => line.starts_with("THE ") and line.contains("({visitors})"))

    scores = seats.map(each => referee.score(each, has_committee_won != referee.visitors.has(each)))
    expect section(lines, "The points:") == scores.sorted_by(each => -each.0).map(each => each.1)
  }
}
