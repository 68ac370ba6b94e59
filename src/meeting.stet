// The public side of a game: whose turn it is, and what has been reported or declared. It holds no
// secrets, so any of it can be shown to anyone.
import ./features { Detail, Feature, Value }
import ./refusal { Refusal }
import ./seating { Headcount, Seat }

pub data Inspection { round: Int, inspector: Seat, target: Seat, feature: Feature }

// What an inspector says they saw.
pub data Report { inspection: Inspection, value: Value }

// What a player says of one feature of the list that they wore in a round.
pub data Declaration { round: Int, speaker: Seat, detail: Detail }

pub type Phase = inspecting(Seat) | reporting(Inspection) | recess | voting | over

// A point in the game, which never comes twice.
pub data Stage { round: Int, phase: Phase }

pub type Meeting {
  pub readonly players: Headcount,
  pub readonly round: Int = 1,
  pub readonly turns_taken: Size = 0,  // in this round
  pub readonly phase: Phase = :inspecting(0),
  pub readonly finished: List<Seat> = [],  // who is ready in this recess, or has voted
  pub readonly reports: List<Report> = [],
  pub readonly declarations: List<Declaration> = [],
}
  // Turns go round the table in order.
  claim if @phase is :inspecting(seat) { seat == whose_turn(@players, @round, @turns_taken) }

  // A recess comes between two rounds, and the vote after the last.
  claim 1 <= @round and match @phase {
    :inspecting(_) | :reporting(_) =>
      @round <= seating.round_count(@players) and @turns_taken < @players
    :recess => @round < seating.round_count(@players)
    :voting | :over => @round == seating.round_count(@players)
  }

  // Nobody is ready before a recess, or is counted twice in one.
  claim if @phase is :inspecting(_) | :reporting(_) { @finished.is_empty() }
  claim if @phase is :recess {
    @finished.all_distinct(seat => seat) and every seat in @finished { seat < @players }
  }

  // A meeting never goes back, and each new stage is nearer to the end.
  claim every method { goes_forward(old self, self) }

  // Declarations only change by declaring.
  claim every method except [declare] { @declarations == old @declarations }

// The most stages that are still to come, counting this one. A round has an inspection and a report
// for each player, and then a recess or the vote.
pub spec fn stages_left(meeting: Meeting) -> Int {
  claim 0 <= result <= 57 and (result == 0) == (meeting.phase is :over)

  later_rounds = seating.round_count(meeting.players) - meeting.round
  turns = meeting.players - meeting.turns_taken
  later_rounds * (2 * meeting.players + 1) + match meeting.phase {
    :inspecting(_) => 2 * turns + 1
    :reporting(_) => 2 * turns
    :recess | :voting => 1
    :over => 0
  }
}

pub spec fn goes_forward(before: Meeting, after: Meeting) -> Bool {
  if after.round == before.round and after.phase == before.phase {
    stages_left(after) == stages_left(before)
  } else {
    stages_left(after) < stages_left(before)
  }
}

pub fn Meeting.new(players: Headcount) -> Meeting { Meeting { players } }

pub fn Meeting.stage(self) -> Stage { Stage { round: @round, phase: @phase } }

// Who has to act before the meeting can move on.
pub fn Meeting.awaited(self) -> List<Seat> {
  claim every seat in 0..@players {
    result.has(seat) == match @phase {
      :inspecting(inspector) => seat == inspector
      :reporting(inspection) => seat == inspection.inspector
      :recess | :voting => not @finished.has(seat)
      :over => false
    }
  }

  match @phase {
    :inspecting(seat) => [seat]
    :reporting(inspection) => [inspection.inspector]
    :recess | :voting => seating.seats(@players).filter(seat => not @finished.has(seat))
    :over => []
  }
}

pub fn Meeting.inspect(edit self, inspector: Seat, target: Seat, feature: Feature) -> Inspection
    fails Refusal {
  // A player may inspect exactly when it's their turn, and only once in it.
  claim succeeds == (old @phase == :inspecting(inspector) and target != inspector)
  claim if succeeds { @phase == :reporting(result) } else { self == old self }

  if @phase is :reporting(open) and open.inspector == inspector { fail Refusal.report_first }
  if @phase != :inspecting(inspector) { fail Refusal.not_your_turn }
  if target == inspector { fail Refusal.yourself }

  inspection = Inspection { round: @round, inspector, target, feature }
  @phase = :reporting(inspection)
  inspection
}

// The report may be a lie, as long as `word` is one that the feature could have.
pub fn Meeting.report(edit self, reporter: Seat, word: Str) -> Report fails Refusal {
  // Only the player who has just inspected can report.
  claim if succeeds {
    old @phase is :reporting(open) and open.inspector == reporter
  }

  if @phase == :inspecting(reporter) { fail Refusal.inspect_first }
  :reporting(inspection) = @phase else fail Refusal.not_your_turn
  if inspection.inspector != reporter { fail Refusal.not_your_turn }
  value = inspection.feature.value_of(word) else fail Refusal.no_such_value(inspection.feature)

  report = Report { inspection, value }
  @reports.push(report)
  @end_turn()
  report
}

// A declaration may be a lie too. In a recess, it's about the round that has just been played.
pub fn Meeting.declare(edit self, speaker: Seat, details: [Detail]) fails Refusal {
  // It's taken at any stage, unless it would declare a feature twice in one round.
  claim succeeds == are_new(old self, speaker, details)

  // All of it or none is added to the record, for this round, and nothing else changes.
  spec added = details.map(detail => Declaration { round: old @round, speaker, detail })
  claim @declarations == if succeeds { old @declarations + added } else { old @declarations }
  claim identical(self, Meeting { ..old self, declarations: @declarations })

  if @objection(speaker, details) is some(refusal) { fail refusal }
  @declarations.append(details.map(detail => Declaration { round: @round, speaker, detail }))
}

spec fn are_new(meeting: Meeting, speaker: Seat, details: [Detail]) -> Bool {
  every at, detail in details {
    (every earlier in 0..at { details[earlier].feature != detail.feature })
      and every said in meeting.declarations {
        said.round != meeting.round
          or said.speaker != speaker
          or said.detail.feature != detail.feature
      }
  }
}

// Why a player can't declare these details now, if they can't.
fn Meeting.objection(self, speaker: Seat, details: [Detail]) -> Refusal? {
  claim (result is none) == are_new(self, speaker, details)

  for at, Detail { feature, .. } in details {
    if details[..at].any(earlier => earlier.feature == feature) {
      return :feature_repeated(feature)
    }

    if @has_declared(speaker, feature) { return :already_declared(feature) }
  }

  none
}

fn Meeting.has_declared(self, speaker: Seat, feature: Feature) -> Bool {
  @declarations.any(said => {
    said.round == @round and said.speaker == speaker and said.detail.feature == feature
  })
}

// Everyone has to say that they're ready, so that the length of a recess doesn't point at anyone.
pub fn Meeting.mark_ready(edit self, seat: Seat) fails Refusal {
  require seat < @players

  // The next round only begins once every other player is ready too.
  claim if @round != old @round {
    every other in 0..@players { other == seat or (old @finished).has(other) }
  }

  if @phase is not :recess { fail Refusal.not_in_recess }
  if @finished.has(seat) { fail Refusal.already_ready }
  @finished.push(seat)
  proof pigeonhole_in_range(@finished, each => each, 0, @players)
  if @finished.size == @players { @begin_next_round() }
}

// A player may vote again, until the last ballot ends the game.
pub fn Meeting.mark_voted(edit self, seat: Seat) fails Refusal {
  claim if succeeds { marks_voted(old self, self, seat) }

  if @phase is not :voting { fail Refusal.not_voting }
  @finished.push_unique(seat)
  if @finished.size == @players { @phase = :over }
}

// Whether `seat` now counts as having voted, which ends the meeting if they were the last to.
pub spec fn marks_voted(before: Meeting, after: Meeting, seat: Seat) -> Bool {
  voted = if before.finished.has(seat) { before.finished } else { before.finished + [seat] }
  after.finished == voted
    and after.phase == if voted.size == after.players { :over } else { :voting }
}

// Goes on without whoever is awaited.
pub fn Meeting.move_on(edit self) {
  claim old @phase is :over or stages_left(self) < stages_left(old self)

  match @phase {
    :inspecting(_) | :reporting(_) => @end_turn()
    :recess => @begin_next_round()
    :voting | :over => @phase = :over
  }
}

fn Meeting.end_turn(edit self) {
  proved require @phase is :inspecting(_) | :reporting(_)

  @turns_taken += 1
  if @turns_taken < @players {
    @phase = :inspecting(whose_turn(@players, @round, @turns_taken))
  } else if @round < seating.round_count(@players) {
    @phase = :recess
  } else {
    @phase = :voting
  }
}

fn Meeting.begin_next_round(edit self) {
  proved require @phase is :recess

  @round += 1
  @turns_taken = 0
  @finished.clear()
  @phase = :inspecting(whose_turn(@players, @round, 0))
}

// Each round starts one seat further on, so that the same player doesn't always have the last word.
fn whose_turn(players: Headcount, round: Int, turns_taken: Size) -> Seat {
  (round - 1 + turns_taken).floor_mod(players)
}
