// A helper for tests: a game of five whose public moves follow a script, one stage at a time.
import ./command { Move }
import ./features { Feature, Value }
import ./party { Event, Party, names }

pub type AnySeat = Int where 0 <= it < 5

// What the players choose at one stage of a game.
pub data Choices { target: AnySeat, feature: Feature, value: Value, is_idle: Bool }

// Plays one stage, in which ann only listens, and returns what she hears. The others also do what
// they can in private, at random, and nobody's public moves depend on their secrets.
pub fn play_stage(edit party: Party, choices: Choices) -> List<Text> {
  var events = List<Event>()
  for seat in 1..5 {
    for move in private_moves(seat, choices) { events.push(:ask(seat, :move(move))) }
  }

  stage = party.game().proceedings.stage()
  for seat in party.game().proceedings.awaited() {
    if seat == 0 or choices.is_idle { continue }
    first = Random.below(3)
    move: Move = match stage.phase {
      :inspecting(_) => :inspect(names[choices.target], choices.feature)
      :reporting(inspection) => :report(inspection.feature.word(choices.value))
      :recess => :ready
      :voting | :over => :vote(copy names[first..first + 3])
    }

    events.push(:ask(seat, :move(move)))
  }

  events.push(:ask(1, :say(choices.feature.name)))
  events.push(:ask(0, :move(:board)))
  events.push(:ask(0, :move(:recall)))

  var heard = List<Text>()
  for event in events { heard.append(party.run(event).lines[0]) }
  if stage.phase is not :voting and party.game().proceedings.stage() == stage {
    heard.append(party.run_out_of_time().lines[0])
  }

  heard
}

// Some of these are refused, since they're for the other side or another stage.
fn private_moves(seat: AnySeat, choices: Choices) -> List<Move> {
  var moves: List<Move> = [
    :me,
    :recall,
    :trace(names[Random.below(5)], 1, names[Random.below(5)]),
    :untrace(names[Random.below(5)], 1),
    :whisper("{Random.below(1000)}"),
  ]
  if not choices.is_idle { moves.push(:copy(names[(seat + 1 + Random.below(4)) % 5])) }

  moves
}
