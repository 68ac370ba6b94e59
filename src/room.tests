import clock { FakeRandom }
import ./command { Move }
import ./party { Party, names }
import ./random_game { Plan, RandomGame }
import ./referee { Referee }
import ./scripted_game { AnySeat, Choices, play_stage }

// These two let other tests look inside a room.
pub fn game_in(room: Room) -> read Game? { (try room.live_game).current }

pub fn key_of(room: Room, seat: Seat) -> Text { room.players[seat].key }

type Step = act(AnySeat, Move) | advance(Choices) | run_out_of_time

test "whatever players try, originals keep their lists and the game can end" (steps: List<Step>) {
  set_time_limit(120s)
  var party = Party.started(5)
  dealt = List.filled_by(5, seat => party.game().dossier(seat))
  for step in steps {
    match step {
      :act(seat, move) => _ = party.run(:ask(seat, :move(move)))
      :advance(choices) => _ = play_stage(edit party, choices)
      :run_out_of_time => _ = party.run_out_of_time()
    }

    if party.is_over() { return }
    for seat, known in dealt {
      expect (known.role is :original) == not party.game().is_visitor(seat)
      if known.role is :original { expect party.game().dossier(seat).looks == known.looks }
    }
  }

  for _ in 0..24 { _ = party.run_out_of_time() }
  expect party.is_over()
}

test "a player who is away at the end gives up their seat" {
  var party = Party.started(5)
  _ = party.run(:leave(1))
  for _ in 0..24 { _ = party.run_out_of_time() }
  expect party.send("ann", "who") == ["At table den: ann, cat, dan, eve."]
}

test "whenever a player rejoins, they're told what they have to type, or how they voted" (
  plan: Plan,
) with Random = FakeRandom { seed: plan.seed } {
  var sample = RandomGame(plan)
  var referee = Referee(sample.party.game()), rng = plan.spare_rng()
  sample.play((party, event) => {
    seat = rng.below(plan.players)
    var trial = copy party
    for each, lines in trial.run(:rejoin(seat)).lines {
      if each == seat {
        at = lines.find_where(line => line.contains(": waiting ")) else panic("no waiting line")
        expect lines[at + 1..] == referee.reminder(seat, party.game().proceedings)
      } else {
        expect lines == if party.is_here(each) { ["{names[seat]} is back."] } else { [] }
      }
    }

    _ = referee.oversee(edit party, event)
  })
}
