import clock { FakeRandom }
import ./random_game { Plan, RandomGame }
import ./seating { Seat }

// The time limits as NOTES.md gives them.
data Stopwatch {
  started: MonotonicTime,
  left_at: Map<Seat, MonotonicTime> = Map(),  // for those who are away
  answered_at: List<MonotonicTime> = [],      // for those who are ready, or have voted
  most_away: Size = 0,                        // at any one moment of this stage
  has_warned: Bool = false,
}

fn Stopwatch.time_left(self, proceedings: Meeting, now: MonotonicTime) -> Duration {
  limit = if proceedings.phase is :voting {
    10m
  } else if proceedings.phase is :recess {
    4m
  } else {
    2m
  }

  if 2 * @most_away >= proceedings.players { return @started + limit - now }
  if proceedings.awaited().any(seat => not @left_at.has(seat)) { return @started + limit - now }
  departures = proceedings.awaited().filter_map(seat => @left_at.get(seat))
  last_here = (departures + @answered_at).max() else @started
  min(@started + limit, max(@started, last_here) + 30s) - now
}

test "warnings and time limits agree with a stopwatch" (plan: Plan)
    with Random = FakeRandom { seed: plan.seed } {
  var sample = RandomGame(plan)
  var watch = Stopwatch { started: sample.party.now }
  sample.play((party, event) => {
    before = copy party.game().proceedings
    is_paused = watch.left_at.size == plan.players
    heard = party.run(event).lines.flat_map(lines => copy lines)
    has_moved_on = party.is_over() or party.game().proceedings.stage() != before.stage()
    match event {
      :ask(seat, _) => {
        is_awaited = not party.is_over() and party.game().proceedings.awaited().has(seat)
        if before.awaited().has(seat) and not is_awaited { watch.answered_at.push(party.now) }
      }
      :leave(seat) => {
        time_left = watch.time_left(before, party.now)
        watch.left_at[seat] = party.now
        watch.most_away = max(watch.most_away, watch.left_at.size)
        if watch.time_left(before, party.now) > time_left { watch.has_warned = false }
      }
      :rejoin(seat) => {
        _ = watch.left_at.swap_remove(seat)
        watch.has_warned = false
        if is_paused { watch.started = party.now }
      }
      :wait(_) => {
        time_left = watch.time_left(before, party.now)
        expect has_moved_on == (time_left <= 0s and not is_paused)
        is_warning_due = 0s < time_left <= 30s and not watch.has_warned and not is_paused
        expect heard.count(line => line.contains("waiting {time_left.seconds()} second"))
          == if is_warning_due { plan.players - watch.left_at.size } else { 0 }
        if is_warning_due { watch.has_warned = true }
      }
    }

    if has_moved_on {
      watch = Stopwatch {
        started: party.now,
        left_at: watch.left_at,
        most_away: watch.left_at.size,
      }
    }
  })
}

// The number of seconds in a warning.
fn seconds_promised(line: Str) -> Int? { (try line.cut_text(": waiting ").1).cut(' ').0.to_int() }

// This knows nothing of the limits. It only listens, while the clock is checked every second.
test "time never runs out without a fair warning, and does so when the last one said" (plan: Plan)
    with Random = FakeRandom { seed: plan.seed } {
  var sample = RandomGame(plan)
  var promises = List<MonotonicTime>(), first_warned: MonotonicTime? = none
  sample.play((party, event) => {
    stage = party.game().proceedings.stage()
    if event is :wait(time) {
      for _ in 0..time.seconds() {
        party.now += 1s
        letter = party.room.tick(party.now).first() else continue
        if letter.text.starts_with("Time's up") {
          expect first_warned is some(warned) and party.now - warned >= 29s
          expect promises.all(promise => promise <= party.now)
          expect promises.last() == party.now
          break
        }

        seconds = seconds_promised(letter.text) else panic("that wasn't a warning")
        promises.push(party.now + 1s * seconds)
        first_warned = first_warned else party.now
      }
    } else {
      _ = party.run(event)
    }

    if party.is_over() or party.game().proceedings.stage() != stage {
      promises.clear()
      first_warned = none
    }
  })
}
