// A helper for tests: a whole game at a table of any size, where anyone may do anything, and where
// players come and go.
import random { Rng }
import ./command { Request }
import ./features { Detail, Feature }
import ./party { Event, Outcome, Party, names }
import ./seating { Headcount }

// How many players in ten stay away.
pub type Absence = Int where 0 <= it <= 8

// A test takes one of these as its parameter. Generated random numbers lean toward zero, so it also
// deals from a FakeRandom with this seed.
pub data Plan { players: Headcount, absence: Absence, seed: u32 }

// `opening` is what the players were sent as the game started.
pub data RandomGame { party: Party, opening: Outcome, plan: Plan }

pub fn RandomGame.new(plan: Plan) -> RandomGame {
  var party = Party(plan.players)
  opening = party.run(:ask(0, :start))
  RandomGame { party, opening, plan }
}

// Picks events until the game is over. `step` has to run each one, or another in its place.
pub fn RandomGame.play(edit self, step: fn(edit Party, Event)) {
  var rng = random.new(@plan.seed)
  while not @party.is_over() {
    event = next_event(@party, edit rng, @plan.absence)
    step(edit @party, event)
  }
}

// Random numbers for a test's own choices, which aren't in step with those that pick the events.
pub fn Plan.spare_rng(self) -> Rng { random.new(~u64(@seed)) }

// Picks what happens next, from what's public.
fn next_event(party: Party, edit rng: Rng, absence: Absence) -> Event {
  proceedings = party.game().proceedings
  is_expected = rng.chance(0.5)
  seat = if is_expected {
    pick(edit rng, proceedings.awaited())
  } else {
    rng.below(party.clients.size)
  }

  if rng.chance(0.15) { return :wait(pick(edit rng, [1s, 10s, 29s, 30s, 90s, 3m])) }
  if not party.is_here(seat) {
    return if rng.below(10) < absence { :wait(10s) } else { :rejoin(seat) }
  }

  if rng.below(30) < absence {
    return if rng.chance(0.8) { :leave(seat) } else { :rejoin(seat) }
  }

  seated = names[..party.clients.size]
  feature = match proceedings.phase {
    :reporting(inspection) => inspection.feature
    else => pick(edit rng, Feature.all)
  }

  inspect: Request = :move(:inspect(pick(edit rng, seated), feature))
  report: Request = :move(:report(feature.word(rng.below(4))))
  take_copy: Request = :move(:copy(pick(edit rng, seated)))
  vote: Request = :move(:vote(rng.sample(seated, seating.original_count(proceedings.players))))
  expected: List<Request> = match proceedings.phase {
    :inspecting(_) => [inspect]
    :reporting(_) => [report]
    :recess => [take_copy, :move(:ready)]
    :voting | :over => [vote]
  }

  details = List.filled_by(1 + rng.below(3), _ => {
    Detail { feature: pick(edit rng, Feature.all), value: rng.below(4) }
  })

  others: List<Request> = [
    :say("hi {rng.below(1000)}"),
    :who,
    :start,
    :move(:me),
    :move(:board),
    :move(:recall),
    :move(:whisper("sh {rng.below(1000)}")),
    :move(:declare(details)),
    :move(:trace(pick(edit rng, seated), rng.below(5), pick(edit rng, seated))),
    :move(:untrace(pick(edit rng, seated), rng.below(5))),
  ]
  anything = others + [inspect, report, take_copy, :move(:ready), vote]
  :ask(seat, pick(edit rng, if is_expected { expected } else { anything }))
}

pub fn pick<T: Copy>(edit rng: Rng, items: [T]) -> T { items[rng.below(items.size)] }
