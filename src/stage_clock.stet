// Times one stage of a game: an inspection, a report, a recess or the vote. The room tells it what
// the players do, and it says when to warn them and when to go on. It never sees a game's secrets.
import ./meeting { Meeting, Phase }
import ./roster { Player }

// How long a game waits if everyone who is awaited is away.
const wait_for_absent = 30s

// How long before its deadline the table is warned.
const warning_time = 30s

table time_limit(phase: Phase) -> Duration {
  :inspecting(_) => 2m
  :reporting(_)  => 2m
  :recess        => 4m
  :voting        => 10m
  :over          => forever
}

pub type StageClock {
  pub readonly started: MonotonicTime,
  pub readonly had_outage: Bool,         // whether half the table has been away at once
  last_answered: MonotonicTime? = none,  // when a player last stopped being awaited
  warned_of: MonotonicTime? = none,      // the deadline that the table was last warned of
}

pub type Alarm = warning(deadline: MonotonicTime) | time_up

pub fn StageClock.new(players: [Player], now: MonotonicTime) -> StageClock {
  StageClock { started: now, had_outage: is_outage(players) }
}

// A player has said that they're ready, or has voted, and others are still awaited.
pub fn StageClock.note_answer(edit self, now: MonotonicTime) { @last_answered = now }

// `players` is the table after the departure.
pub fn StageClock.note_departure(edit self, players: [Player]) {
  if is_outage(players) { @had_outage = true }
}

// `players` is the table before the return. The first player back to a paused game starts the clock
// again, and every return has the warning repeated.
pub fn StageClock.note_return(edit self, players: [Player], now: MonotonicTime) {
  if is_paused(players) { @started = now }
  @warned_of = none
}

pub fn StageClock.note_warning(edit self, deadline: MonotonicTime) { @warned_of = deadline }

// What's due now, if anything. A deadline that has moved needs a new warning.
pub fn StageClock.alarm(
  self,
  players: [Player],
  proceedings: Meeting,
  now: MonotonicTime,
) -> Alarm? {
  if is_paused(players) { return none }
  deadline = @deadline(players, proceedings)
  if now >= deadline { return :time_up }
  if deadline - now <= warning_time and @warned_of != deadline { :warning(deadline) } else { none }
}

// When the game goes on without whoever is awaited.
pub fn StageClock.deadline(self, players: [Player], proceedings: Meeting) -> MonotonicTime {
  // Nobody can hold the game up for longer than the stage's limit. A player who is here gets all of
  // it, and so does a table that has had an outage.
  claim result <= @promised_until(proceedings)
  claim if awaits_someone_here(players, proceedings) or @had_outage {
    result == @promised_until(proceedings)
  }

  // Even a player who is away gets 30 seconds.
  claim result >= @started + 30s

  limit = @started + time_limit(proceedings.phase)
  if @had_outage { return limit }

  // The shorter wait begins once nobody who is here is awaited.
  var last_seen = max(@started, @last_answered else @started)
  for seat in proceedings.awaited() {
    :away(since) = players[seat].presence else return limit
    last_seen = max(last_seen, since)
  }

  min(limit, last_seen + wait_for_absent)
}

fn is_paused(players: [Player]) -> Bool { players.all(player => player.presence is :away(_)) }

fn is_outage(players: [Player]) -> Bool {
  claim result == is_half_away(players)

  2 * players.count(player => player.presence is :away(_)) >= players.size
}

// The rest is for claims. It repeats the limits and the tests above, so that claims don't take them
// from the code that they judge.

// When a stage's full time is up.
pub spec fn StageClock.promised_until(self, proceedings: Meeting) -> MonotonicTime {
  @started + match proceedings.phase {
    :inspecting(_) | :reporting(_) => 2m
    :recess => 4m
    :voting => 10m
    :over => forever
  }
}

pub spec fn awaits_someone_here(players: [Player], proceedings: Meeting) -> Bool {
  any seat in proceedings.awaited() { seat < players.size and players[seat].presence is :here(_) }
}

pub spec fn is_nobody_here(players: [Player]) -> Bool {
  every player in players { player.presence is :away(_) }
}

pub spec fn is_half_away(players: [Player]) -> Bool {
  players.count(player => player.presence is :away(_))
    >= players.count(player => player.presence is :here(_))
}

// Whether a clock is as it was, except that an outage is on record if `players` are having one.
pub spec fn only_notes_outage(before: StageClock, after: StageClock, players: [Player]) -> Bool {
  after == StageClock { ..before, had_outage: before.had_outage or is_half_away(players) }
}
