import ./known_game { known_deal, start_known_deal, traced_game, vote_rightly }
import ./party { names, section }
import ./referee { drawn_source }

// Each marked line of the family tree, without its indent or its mistake.
fn marks(lines: [Text]) -> List<Text> {
  lines.filter_map(line => {
    tracers = try line.cut_text(" (traced by ").1
    "{(try line.cut_text("- ").1).cut(':').0} (traced by {tracers}"
  })
}

test "right traces are marked in the tree, and everyone gets their points" {
  var party = traced_game()
  shown = vote_rightly(edit party)
  expect shown.has("  |- eve in round 1: eyes amber -> violet (traced by ann, dan)")
  expect marks(shown) == [
    "eve in round 1 (traced by ann, dan)",
    "cat in round 2 (traced by ann)",
    "eve in round 4 (traced by dan)",
  ]
  expect section(shown, "The points:") == [
    "  cat: 9 (lost, 3 untraced)",
    "  dan: 9 (won, 2 right, 0 wrong)",
    "  ann: 8 (won, 2 right, 1 wrong)",
    "  eve: 6 (lost, 2 untraced)",
    "  bob: 4 (won, 0 right, 1 wrong)",
  ]
}

test "traces count even if their owner is away and nobody votes" {
  var party = traced_game()
  _ = party.run(:leave(3))
  shown = party.skip_to_end()
  expect section(shown, "The points:") == [
    "  cat: 14 (won, 3 untraced)",
    "  eve: 11 (won, 2 untraced)",
    "  dan: 4 (lost, 2 right, 0 wrong)",
    "  ann: 3 (lost, 2 right, 1 wrong)",
    "  bob: -1 (lost, 0 right, 1 wrong)",
  ]
  expect party.room.recap(party.keys[3], party.now)?.text == shown[2..shown.size - 1].join("\n")
}

test "a trace counts after its owner has voted, and for a copy that a time-out made" {
  var party = known_deal()
  party.skip_to(4, :voting)
  late_source = names[drawn_source(party.game(), 2)]
  for line in ["vote ann bob dan", "trace eve 1 ann", "trace cat 4 {late_source}"] {
    _ = party.send("ann", line)
  }

  expect vote_rightly(edit party).has("  ann: 9 (won, 2 right, 0 wrong)")
}

test "a new game has no declarations, traces or points from the last" {
  var party = traced_game()
  _ = party.send("ann", "declare fez")
  _ = vote_rightly(edit party)

  start_known_deal(edit party)
  expect party.send("ann", "board") == ["Nothing has been reported yet."]
  for name in names[..5] {
    expect not party.send(name, "me").any(line => line.contains("trace"))
  }

  party.skip_to(4, :voting)
  shown = vote_rightly(edit party)
  expect marks(shown) == [] and not shown.has("The false declarations:")
  expect section(shown, "The points:") == [
    "  cat: 12 (lost, 4 untraced)",
    "  eve: 12 (lost, 4 untraced)",
    "  ann: 5 (won, 0 right, 0 wrong)",
    "  bob: 5 (won, 0 right, 0 wrong)",
    "  dan: 5 (won, 0 right, 0 wrong)",
  ]
}
