import clock { FakeRandom }
import ./command { Request }
import ./known_game { all_hear, known_deal, refused, start_known_deal }
import ./meeting { Phase }
import ./party { Outcome, names }
import ./random_game { Plan, RandomGame, pick }
import ./referee { Referee }

// Only the named player is answered, with these lines under the heading.
fn recalled_by(name: Name, lines: List<Text>) -> Outcome {
  Outcome {
    lines: names[..5].map(each => if each == name { ["The latest talk:"] + lines } else { [] }),
  }
}

test "a recall repeats the talk to its sender alone, and changes nothing" {
  var party = known_deal()
  _ = party.send("ann", "say hello all")
  _ = party.send("bob", "say I don't trust Eve")
  _ = party.run(:wait(20s))

  before = copy party.room
  for name in ["dan", "ann", "dan"] {
    expect party.type_line(name, "RECALL")
      == recalled_by(name, ["[round 1] <ann> hello all", "[round 1] <bob> I don't trust Eve"])
  }

  expect party.room == before
  expect party.send("cat", "who").last() == "Round 1: waiting 100 seconds more for ann to inspect."
}

test "talk is recalled with the latest round to have begun when it was said" {
  var party = known_deal()
  stages: List<(Int, Phase, Text)> = [
    (1, :inspecting(0), "one"),
    (1, :recess, "two"),
    (2, :inspecting(1), "three"),
    (4, :voting, "four"),
  ]
  for (round, phase, word) in stages {
    party.skip_to(round, phase)
    expect party.type_line("bob", "say {word}") == all_hear("<bob> {word}")
  }

  _ = party.send("ann", "vote ann bob dan")
  expect party.send("ann", "recall") == [
    "The latest talk:",
    "[round 1] <bob> one",
    "[round 1] <bob> two",
    "[round 2] <bob> three",
    "[round 4] <bob> four",
  ]
}

test "only the last twenty messages are recalled" {
  var party = known_deal()
  for at in 0..23 { _ = party.send(names[at % 2], "say {at + 1}") }
  lines = party.send("dan", "recall")[1..]
  expect lines.size == 20 and lines[0] == "[round 1] <bob> 4" and lines[19] == "[round 1] <ann> 23"
}

test "a long message is recalled with a label on each line, and counts as one" {
  var party = known_deal()
  for _ in 0..21 { expect party.send("ann", "say {"a".repeat(73)}").size == 1 }
  lines = party.send("dan", "recall")[1..]
  expect lines.size == 40
  expect lines[..2] == ["[round 1] <ann> {"a".repeat(63)}", "[round 1] <ann> {"a".repeat(10)}"]
}

test "a visitor recalls a whisper in its place, and an original doesn't" {
  var party = known_deal()
  party.skip_to(1, :recess)
  _ = party.send("ann", "say who wears a fez")
  for line in ["copy dan", "whisper copy me next"] { _ = party.send("eve", line) }
  _ = party.send("bob", "say not me")

  expect party.type_line("cat", "recall") == recalled_by("cat", [
    "[round 1] <ann> who wears a fez",
    "(secret) [round 1] <eve> copy me next",
    "[round 1] <bob> not me",
  ])
  expect party.type_line("dan", "recall")
    == recalled_by("dan", ["[round 1] <ann> who wears a fez", "[round 1] <bob> not me"])
}

test "whispers count towards a visitor's twenty, and leave no sign in an original's" {
  var party = known_deal()
  expect party.type_line("dan", "whisper anyone?") == refused(:not_a_visitor)
  _ = party.send("eve", "whisper sh")
  expect party.send("cat", "recall")[1..] == ["(secret) [round 1] <eve> sh"]
  expect party.send("dan", "recall") == ["Nothing has been said yet."]

  for at in 0..20 { _ = party.send("ann", "say {at}") }
  before = party.send("dan", "recall")
  for _ in 0..50 { _ = party.send("eve", "whisper sh") }
  expect party.send("dan", "recall") == before
  expect party.send("cat", "recall")[1..] == List.filled(20, "(secret) [round 1] <eve> sh")
}

test "a new game has none of the talk from before its start" {
  var party = known_deal()
  _ = party.send("bob", "say good luck")
  _ = party.send("eve", "whisper they'll need it")
  _ = party.skip_to_end()
  _ = party.send("ann", "say again?")
  start_known_deal(edit party)
  for name in names[..5] {
    expect party.send(name, "recall") == ["Nothing has been said yet."]
  }
}

test "whenever a player recalls, they alone get the latest talk, and nothing changes" (plan: Plan)
    with Random = FakeRandom { seed: plan.seed } {
  var sample = RandomGame(plan)
  var referee = Referee(sample.party.game()), rng = plan.spare_rng()
  sample.play((party, picked) => {
    before = copy party.room
    seat = rng.below(plan.players)
    var event = picked
    if party.is_here(seat) {
      for each, lines in party.run(:ask(seat, :move(:recall))).lines {
        expect lines == if each == seat { referee.recall(seat) } else { [] }
      }

      expect party.room == before

      // This table talks a lot, so that most of its talk is too old to recall.
      text = "{referee.talk.size}"
      chatter: List<Request> = [:say(text), :move(:whisper(text))]
      if rng.chance(0.3) { event = :ask(seat, pick(edit rng, chatter)) }
    }

    _ = referee.oversee(edit party, event)
  })
}
