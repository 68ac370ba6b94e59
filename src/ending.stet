// Puts the end of a game into words.
import unicode
import ./command { Name }
import ./game { FalseDeclaration, Lie, Reveal }
import ./points { Score }
import ./tree
import ./vote { Voter }
import ./wording

// The reveal, from its heading to the verdict.
pub fn text(names: [Name], revealed: Reveal) -> Text {
  visitors = wording.name_list(names, revealed.secrets.visitors())
  verdict = match vote.winner(revealed.voters) {
    :committee => "THE COMMITTEE WINS. The visitors ({visitors}) are shown to their saucer."
    :visitors => "THE VISITORS WIN ({visitors}). The committee welcomes its new members."
  }

  drawing = tree.draw(names, revealed.secrets, revealed.notebooks)
  sections: List<Text?> = [
    "== The lights come up ==\nThe family tree of mistakes:\n{drawing}",
    false_reports(names, revealed.lies),
    false_declarations(names, revealed.false_declarations),
    tally(names, revealed.voters).trim_end(),
    scoreboard(names, points.ranking(revealed)),
    verdict,
  ]

  sections.filter_map(section => section).join("\n\n")
}

fn false_reports(names: [Name], lies: [Lie]) -> Text {
  if lies.is_empty() { return "Every report was true." }
  lines = lies.map(lie => {
    inspection = lie.said.inspection
    said = wording.fact(names, inspection, lie.said.value)
    truth = inspection.feature.word(lie.truth)
    "  Round {inspection.round}: {names[inspection.inspector]} said that {said}, but saw {truth}."
  })

  "The false reports:\n{lines.join("\n")}"
}

// Has a line for each player and round, with its features in order.
fn false_declarations(names: [Name], lies: [FalseDeclaration]) -> Text? {
  if lies.is_empty() { return none }
  in_order = lies.sorted_by(lie => (lie.said.round, lie.said.speaker, Int(lie.said.detail.feature)))
  lines = in_order.chunks_by(lie => (lie.said.round, lie.said.speaker)).map(together => {
    details = together.map(lie => {
      "{wording.detail(lie.said.detail)} (really {lie.said.detail.feature.word(lie.truth)})"
    })

    said = together[0].said
    "  Round {said.round}: {names[said.speaker]} declared {details.join(", ")}."
  })

  "The false declarations:\n{lines.join("\n")}"
}

fn tally(names: [Name], voters: [Voter]) -> Text {
  var rows: List<List<Text>> = [["player", "was", "votes", "named"]]
  for seat, voter in voters {
    rows.push([
      names[seat],
      if voter.is_visitor { "a VISITOR" } else { "an original" },
      "{vote.votes_for(voters, seat)}",
      if voter.ballot.is_empty() { "nobody" } else { wording.name_list(names, voter.ballot) },
    ])
  }

  unicode.format_table(rows, [:left, :left, :right])
}

fn scoreboard(names: [Name], scores: [Score]) -> Text {
  lines = scores.map(score => {
    outcome = if score.has_won { "won" } else { "lost" }
    merit = match score.merit {
      :original(right, wrong) => "{right} right, {wrong} wrong"
      :visitor(untraced) => "{untraced} untraced"
    }

    "  {names[score.seat]}: {score.points()} ({outcome}, {merit})"
  })

  "The points:\n{lines.join("\n")}"
}
