import clock { FakeRandom }
import ./command { Move }
import ./features { Feature, Value }

const names: List<Name> = ["ann", "bob", "cat", "dan", "eve"]

type AnySeat = Int where 0 <= it < 5

// Each client's id is their seat.
fn started_room() -> Room {
  var room = Room("den", 0)
  for seat, name in names { _ = room.join(ClientId(seat), name) }
  _ = room.handle(ClientId(0), :start, Clock.monotonic())
  room
}

fn Room.game(self) -> read Game { (@sitting else panic("no game")).current }

// Returns no letters for a move that's refused.
fn Room.attempt(edit self, seat: Seat, move: Move) -> List<Letter> {
  @handle(ClientId(seat), :move(move), Clock.monotonic()) catch _ { [] }
}

fn Room.run_out_of_time(edit self) -> List<Letter> {
  sitting = @sitting else return []
  @tick(sitting.timer.started + 10m)
}

// What the players choose at one stage of a game.
data Choices { target: AnySeat, feature: Feature, value: Value, is_idle: Bool }

// Plays one stage, in which ann only listens. The others also do what they can in private, at
// random, and nobody's public moves depend on their secrets.
fn Room.play_stage(edit self, choices: Choices) -> List<Letter> {
  var letters = List<Letter>()
  for seat in 1..5 {
    letters.append(@attempt(seat, :me))
    letters.append(@attempt(seat, :whisper("{Random.below(1000)}")))
    if not choices.is_idle {
      letters.append(@attempt(seat, :imitate(names[(seat + 1 + Random.below(4)) % 5])))
    }
  }

  stage = @game().proceedings.stage()
  for seat in @game().proceedings.awaited() {
    if seat == 0 or choices.is_idle { continue }
    first = Random.below(3)
    move: Move = match stage.phase {
      :inspecting(_) => :inspect(names[choices.target], choices.feature)
      :reporting(inspection) => :report(inspection.feature.word(choices.value))
      :recess => :ready
      :voting | :over => :vote(copy names[first..first + 3])
    }

    letters.append(@attempt(seat, move))
  }

  letters.append(@attempt(0, :board))
  if stage.phase is not :voting and @game().proceedings.stage() == stage {
    letters.append(@run_out_of_time())
  }

  letters
}

// Deals a new game in which ann is an original, and returns all that she hears up to the reveal.
fn overheard(script: [Choices]) -> List<Text> {
  var room = started_room()
  while room.game().is_visitor(0) { room = started_room() }

  var heard = List<Text>()
  for choices in script {
    is_last = room.game().proceedings.phase is :voting
    for letter in room.play_stage(choices) {
      if letter.to == ClientId(0) { heard.push(letter.text) }
    }

    if is_last { return heard }
  }

  panic("a game has at most 44 stages")
}

test "what an original overhears doesn't depend on anyone's secrets" (
  script: [Choices; 44],
  seed: u32,
) {
  // Generated random numbers lean toward zero, which would deal the two games much the same.
  with Random = FakeRandom { seed } { expect overheard(script) == overheard(script) }
}

type Step = act(AnySeat, Move) | advance(Choices) | run_out_of_time

test "whatever players try, originals keep their lists and the game can end" (steps: List<Step>) {
  var room = started_room()
  dealt = List.filled_by(5, seat => room.game().dossier(seat))
  for step in steps {
    match step {
      :act(seat, move) => _ = room.attempt(seat, move)
      :advance(choices) => _ = room.play_stage(choices)
      :run_out_of_time => _ = room.run_out_of_time()
    }

    if room.sitting is none { return }
    for seat, known in dealt {
      expect (known.role is :original) == not room.game().is_visitor(seat)
      if known.role is :original { expect room.game().dossier(seat).looks == known.looks }
    }
  }

  for _ in 0..24 { _ = room.run_out_of_time() }
  expect room.sitting is none
}

test "a player who is away at the end gives up their seat" {
  var room = started_room()
  _ = room.leave(ClientId(1), Clock.monotonic())
  for _ in 0..24 { _ = room.run_out_of_time() }
  expect room.roll_call() == "At table den: ann, cat, dan, eve."
}
