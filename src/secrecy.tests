import clock { FakeRandom }
import random { Rng }
import ./party { Event, Outcome, Party, names }
import ./random_game { Plan, RandomGame, pick }
import ./referee { Referee }
import ./scripted_game { Choices, play_stage }
import ./seating { Headcount }

// Deals a new game in which ann is an original, and returns all that she hears up to the reveal.
fn overheard(script: [Choices]) -> List<Text> {
  var party = Party.started(5)
  while party.game().is_visitor(0) { party = Party.started(5) }

  var heard = List<Text>()
  for choices in script {
    is_last = party.game().proceedings.phase is :voting
    heard.append(play_stage(edit party, choices))
    if is_last { return heard }
  }

  panic("a game has at most 44 stages")
}

test "what an original overhears doesn't depend on anyone's secrets" (
  script: [Choices; 44],
  seed: u32,
) {
  // Generated random numbers lean toward zero, which would deal the two games much the same.
  with Random = FakeRandom { seed } { expect overheard(script) == overheard(script) }
}

// The same event with other secret choices: another ballot, source or whisper.
fn with_other_secrets(event: Event, players: Headcount, edit rng: Rng) -> Event {
  :ask(seat, :move(move)) = event else return event
  seated = names[..players]
  other: Move = match move {
    :vote(named) => :vote(rng.sample(seated, named.size))
    :copy(source) if source != seated[seat] =>
      :copy(pick(edit rng, seated.filter(name => name != seated[seat])))
    :trace(suspect, round, source) if source != suspect =>
      :trace(suspect, round, pick(edit rng, seated.filter(name => name != suspect)))
    :whisper(_) => :whisper("psst")
    else => move
  }

  :ask(seat, :move(other))
}

// What each seat was sent before the reveal, leaving out the lines that are marked as secret.
fn Outcome.open_lines(self) -> List<List<Text>> {
  @lines.map(lines => {
    end = lines.find("== The lights come up ==") else lines.size
    lines[..end].filter(line => not line.starts_with("(secret) "))
  })
}

test "a line that isn't marked as secret doesn't depend on any secret, whoever hears it" (
  plan: Plan,
) with Random = FakeRandom { seed: plan.seed } {
  // These two are dealt different roles and lists.
  var sample = RandomGame(plan), twin = Party(plan.players), rng = plan.spare_rng()
  expect sample.opening.open_lines() == twin.run(:ask(0, :start)).open_lines()
  sample.play((party, event) => {
    is_role_same =
      event is not :ask(seat, _) or party.game().is_visitor(seat) == twin.game().is_visitor(seat)

    // Someone who is a visitor in just one of the games has to copy there to be ready in both.
    if event is :ask(seat, :move(:ready)) and not is_role_same {
      take_copy: Event = :ask(seat, :move(:copy(names[(seat + 1) % plan.players])))
      expect party.run(take_copy).open_lines() == twin.run(take_copy).open_lines()
    }

    outcome = party.run(event)
    other = twin.run(with_other_secrets(event, plan.players, edit rng))
    var open = outcome.open_lines(), other_open = other.open_lines()

    // Whispers count as messages for a visitor, who may therefore recall less of the open talk,
    // and get a heading when there's none.
    if event is :ask(seat, :move(:recall))
        and outcome.secret_lines(seat).size != other.secret_lines(seat).size {
      in_both = min(open[seat].size, other_open[seat].size) - 1
      open[seat] = copy open[seat].last_items(in_both)
      other_open[seat] = copy other_open[seat].last_items(in_both)
    }

    expect open == other_open

    // A refusal may depend on its sender's own role and traces, but on no other secret.
    if is_role_same { expect outcome.refusal == other.refusal }
  })

  expect twin.is_over()
}

test "each player is told exactly the secrets that are theirs, and they're true" (plan: Plan)
    with Random = FakeRandom { seed: plan.seed } {
  var sample = RandomGame(plan)
  var referee = Referee(sample.party.game())
  for seat in 0..plan.players {
    expect sample.opening.secret_lines(seat)
      == referee.briefing(seat, is_recess: false).map(line => "(secret) {line}")
  }

  sample.play((party, event) => {
    expect referee.lists == List.filled_by(plan.players, seat => party.game().dossier(seat).looks)
    (outcome, owed) = referee.oversee(edit party, event)
    for seat in 0..plan.players {
      expect outcome.secret_lines(seat) == if party.is_here(seat) { owed.lines[seat] } else { [] }
    }
  })
}
