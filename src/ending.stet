// Puts the end of a game into words.
import unicode
import ./command { Name }
import ./game { Reveal }
import ./vote { Voter }
import ./wording

pub fn text(names: [Name], revealed: Reveal) -> Text {
  visitors = wording.name_list(names, revealed.secrets.visitors())
  verdict = match vote.winner(revealed.voters) {
    :committee => "THE COMMITTEE WINS. The visitors ({visitors}) are shown to their saucer."
    :visitors => "THE VISITORS WIN ({visitors}). The committee welcomes its new members."
  }

  "{tally(names, revealed.voters)}\n{verdict}\nTo play again, type: start"
}

fn tally(names: [Name], voters: [Voter]) -> Text {
  var rows: List<List<Text>> = [["player", "was", "votes", "named"]]
  for seat, voter in voters {
    rows.push([
      names[seat],
      if voter.is_visitor { "a VISITOR" } else { "an original" },
      "{vote.votes_for(voters, seat)}",
      if voter.ballot.is_empty() { "nobody" } else { wording.name_list(names, voter.ballot) },
    ])
  }

  unicode.format_table(rows, [:left, :left, :right])
}
