import ./known_game { known_deal, refused }
import ./party { Outcome }

fn only_ann_hears(line: Text) -> Outcome { Outcome { lines: [[line], [], [], [], []] } }

test "an original holds one trace for each player and round, and nobody else hears of it" {
  var party = known_deal()
  party.skip_to(1, :recess)
  for name in ["cat", "eve"] { _ = party.send(name, "copy dan") }

  of_dan = "(secret) You trace dan in round 1 to eve."
  of_eve = "(secret) You trace eve in round 1 to ann."
  expect party.type_line("ann", "trace eve 1 bob")
    == only_ann_hears("(secret) You trace eve in round 1 to bob.")
  expect party.type_line("ann", "trace dan 1 eve") == only_ann_hears(of_dan)
  expect party.type_line("ann", "trace eve 1 ann") == only_ann_hears(of_eve)

  expect party.type_line("ann", "trace eve 2 bob") == refused(:round_not_begun(1))
  expect party.type_line("ann", "trace eve 0 bob") == refused(:round_not_begun(1))
  expect party.type_line("ann", "trace eve one bob") == refused(:bad_round)
  expect party.type_line("ann", "trace ann 1 bob") == refused(:own_list)
  expect party.type_line("ann", "trace eve 1 eve") == refused(:own_source)
  expect party.type_line("ann", "trace zed 1 bob") == refused(:stranger_in_trace("zed"))
  expect party.type_line("ann", "untrace cat 1") == refused(:no_such_trace)
  expect party.send("ann", "me")[2..] == [of_dan, of_eve]

  expect party.type_line("ann", "untrace dan 1")
    == only_ann_hears("(secret) You no longer trace dan in round 1.")
  expect party.run(:rejoin(0)).lines[0].filter(line => line.contains("You trace")) == [of_eve]
}

test "a visitor can't trace or untrace, whatever they name" {
  var party = known_deal()
  line = each("trace eve 1 ann", "trace zed 9 zed", "untrace eve 1", "untrace zed 0")
  expect party.type_line("cat", line) == refused(:not_an_original)
  expect Refusal.not_an_original.explanation() == "Only originals can do that. Nobody saw you try."
}

test "the prompt to vote is followed by one to trace, whoever gets it" {
  var party = known_deal()
  prompt: List<Text> = [
    "Name the 3 originals. Type: vote NAME NAME NAME",
    "Originals, trace before you vote: trace NAME ROUND SOURCE",
  ]
  party.skip_to(4, :inspecting(2))
  for lines in party.run(:wait(2m)).lines { expect lines.last_items(2) == prompt }
  expect party.run(:rejoin(2)).lines[2].last_items(2) == prompt
}
