// A helper for tests: one known deal, for checking the exact lines that its players are sent.
import ./features
import ./party { Outcome, Party, names }
import ./refusal { Refusal }

// Makes the next copy go wrong by turning the word `was` into `became`.
pub fn rig_mistake(was: Str, became: Str) {
  [from, to] = [was, became].filter_map(word => features.detail_named(word)) else panic("no word")
  Random.below.answer_next(Int(from.feature))
  Random.below.answer_next((to.value - from.value - 1).floor_mod(4))
}

// Starts a game in which cat is a copy of bob, and eve of ann.
pub fn start_known_deal(edit party: Party) {
  lists = [
    "amber bowler tulip bow wheeze shuffle",
    "green bonnet rose curtsy giggle skip",
    "grey bowler thistle salute snort strut",
    "grey beret daisy wink cackle waddle",
    "violet fez tulip wink wheeze waddle",
  ]
  for word in lists.join(" ").words() {
    Random.below.answer_next(features.detail_named(word)?.value else panic("no such word"))
  }

  for visitor in [2, 4] { Random.below.answer_next(visitor) }
  Random.below.answer_next(1)
  rig_mistake("skip", "strut")
  Random.below.answer_next(0)
  rig_mistake("amber", "violet")
  _ = party.send("ann", "start")
}

pub fn known_deal() -> Party {
  var party = Party(5)
  start_known_deal(edit party)
  party
}

// Plays the known deal up to the vote, with these copies and traces.
pub fn traced_game() -> Party {
  var party = known_deal()
  for at, (cats, eves) in [("eve", "dan"), ("ann", "ann"), ("dan", "bob")] {
    party.skip_to(at + 1, :recess)
    _ = party.send("cat", "copy {cats}")
    _ = party.send("eve", "copy {eves}")
  }

  party.skip_to(4, :voting)
  for guess in ["eve 1 ann", "cat 2 eve", "dan 3 bob"] { _ = party.send("ann", "trace {guess}") }
  _ = party.send("bob", "trace cat 2 ann")
  for guess in ["eve 1 ann", "eve 4 bob"] { _ = party.send("dan", "trace {guess}") }
  party
}

// Everyone who has yet to vote names the originals. Returns what the last of them is told.
pub fn vote_rightly(edit party: Party) -> List<Text> {
  var told = List<Text>()
  for seat in party.game().proceedings.awaited() {
    told = party.send(names[seat], "vote ann bob dan")
  }

  told
}

pub fn refused(refusal: Refusal) -> Outcome {
  Outcome { lines: List.filled(5, List<Text>()), refusal }
}

pub fn all_hear(line: Text) -> Outcome { Outcome { lines: List.filled_by(5, _ => [line]) } }
