// One game. Its secrets are private to this module, which gives each player only their own, and
// refuses each side the other's moves.
import ./command { Name }
import ./family { Family }
import ./features { Detail, Feature, Looks, Value, distance }
import ./meeting { Declaration, Inspection, Meeting, Report, stages_left }
import ./refusal { Refusal }
import ./seating { Headcount, Seat }
import ./tracing { Notebook, Trace }
import ./transcript { Message, Transcript, Voice }
import ./vote { Voter }

// `source` is whose list the visitor last copied.
pub type Role = original | visitor(fellows: List<Seat>, source: Seat)

// What an inspector really saw.
pub data Finding { inspection: Inspection, value: Value }

// The list that a player wore in a round.
pub data Worn { round: Int, looks: Looks }

// All that one player knows and the table doesn't.
pub data Dossier {
  role: Role,
  looks: Looks,
  to_declare: Worn?,  // for a visitor who has already changed for the next round
  findings: List<Finding>,
  traces: List<Trace>,
}

// How far one player has got with the moves that are made in secret.
pub data Progress { is_due_to_copy: Bool, ballot: List<Seat>? }

pub data Lie { said: Report, truth: Value }

pub data FalseDeclaration { said: Declaration, truth: Value }

// What everyone is shown once the game is over.
pub data Reveal {
  secrets: Family,
  voters: List<Voter>,
  lies: List<Lie>,
  false_declarations: List<FalseDeclaration>,
  notebooks: List<Notebook>,
}

pub type Game {
  pub readonly names: List<Name>,
  pub readonly proceedings: Meeting,
  secrets: Family,
  findings: List<Finding> = [],
  ballots: Map<Seat, List<Seat>> = Map(),
  notebooks: List<Notebook>,  // one for each seat
  talk: Transcript = Transcript(),
}
  claim @names.size == @proceedings.players and @secrets.members.size == @names.size
  claim every member in @secrets.members { member.is_visitor == (member.wearing is not none) }
  claim @notebooks.size == @names.size
  claim every method { @names == old @names }

  // Lists only change by copying, findings by inspecting, ballots by voting and traces by tracing.
  claim every method except [take_copy, time_up] { @secrets == old @secrets }
  claim every method except [inspect] { @findings == old @findings }
  claim every method except [cast] { identical(@ballots, old @ballots) }
  claim every method except [trace, untrace] { @notebooks == old @notebooks }

  // Nothing but talk goes into the transcript.
  claim every method except [say, whisper] { @talk == old @talk }

  // A visitor wears the copy for this round. In a recess they change to the next round's, which
  // they have to do before they're ready.
  claim @secrets.has_one_copy_a_round()
  claim every seat, member in @secrets.members {
    if member.is_visitor { is_up_to_date(@proceedings, seat, @secrets.worn_for(seat)) }
  }

  // A declaration stays as it was made.
  claim every method {
    every at, said in (old @proceedings).declarations { @proceedings.declarations.get(at) == said }
  }

  // A copy on record is never changed or lost.
  claim every method {
    every at, made in (old @secrets).copies { @secrets.copies.get(at) == made }
  }

  // Whatever happens in a game, an original stays an original, with the same list, and a visitor
  // stays a visitor.
  claim every method {
    @secrets.members.size == (old @secrets).members.size
      and every seat, member in (old @secrets).members {
        @secrets.members[seat].is_visitor == member.is_visitor
          and (member.is_visitor or @secrets.members[seat] == member)
      }
  }

spec fn is_up_to_date(proceedings: Meeting, seat: Seat, worn_for: Int) -> Bool {
  if proceedings.phase is :recess {
    worn_for == proceedings.round + 1
      or (worn_for == proceedings.round and not proceedings.finished.has(seat))
  } else {
    worn_for == proceedings.round
  }
}

pub fn Game.new(names: [Name]) -> Game {
  players = Headcount.of(names.size) else panic("a game only starts with five to nine players")
  Game {
    names: copy names,
    proceedings: Meeting(players),
    secrets: family.deal(players),
    notebooks: List.filled(players, Notebook()),
  }
}

pub fn Game.is_visitor(self, seat: Seat) -> Bool { @secrets.is_visitor(seat) }

// An unknown name gets a longer refusal in a trace.
pub fn Game.seat_named(self, name: Name, in_trace: Bool = false) -> Seat fails Refusal {
  claim if @names.has(name) { succeeds and @names.get(result) == name } else { fails }

  if @names.find(name) is some(seat) { return seat }
  fail if in_trace { Refusal.stranger_in_trace(name) } else { Refusal.no_such_player(name) }
}

pub fn Game.dossier(self, seat: Seat) -> Dossier {
  // A player is given their own list, findings and traces, and nobody else's.
  claim result.looks == @secrets.members[seat].looks
  claim every finding in result.findings { finding.inspection.inspector == seat }
  claim result.traces == @notebooks[seat].traces

  // They're always given the list that a declaration would now be judged by. It's a second list
  // just from a visitor's copy until the next round.
  claim (result.to_declare?.looks else result.looks) == @secrets.looks_in(seat, @proceedings.round)
  claim (result.to_declare is not none)
    == (@proceedings.phase is :recess and @is_visitor(seat) and not @is_due_to_copy(seat))
  claim if result.to_declare is some(worn) { worn.round == @proceedings.round }

  // Only a visitor is told of the other visitors, and only of the source of their own list.
  claim (result.role is :original) == not @secrets.members[seat].is_visitor
  claim if result.role is :visitor(_, source) {
    @secrets.members[seat].wearing is some(at) and source == @secrets.copies[at].source
  }

  member = @secrets.members[seat]
  role: Role = if member.wearing is some(at) {
    :visitor(@secrets.visitors().filter(other => other != seat), @secrets.copies[at].source)
  } else {
    :original
  }

  round = @proceedings.round
  has_changed = member.wearing is some(at) and @secrets.copies[at].round > round
  to_declare = if has_changed {
    Worn { round, looks: @secrets.looks_in(seat, round) }
  } else {
    none
  }

  findings = @findings.filter(finding => finding.inspection.inspector == seat)
  Dossier { role, looks: member.looks, to_declare, findings, traces: @notebooks[seat].traces }
}

pub fn Game.progress(self, seat: Seat) -> Progress {
  // A player is only reminded of their own copy and their own latest ballot.
  claim result.is_due_to_copy == @is_due_to_copy(seat) and result.ballot == @ballots.get(seat)

  Progress { is_due_to_copy: @is_due_to_copy(seat), ballot: @ballots.get(seat) }
}

pub fn Game.say(edit self, speaker: Seat, text: Str) {
  claim adds_talk(old self, self, speaker, :aloud, text)

  @talk.add(@message(speaker, :aloud, text))
}

pub fn Game.whisper(edit self, speaker: Seat, text: Str) fails Refusal {
  claim if @is_visitor(speaker) {
    succeeds and adds_talk(old self, self, speaker, :whispered, text)
  } else {
    fails :not_a_visitor and @talk == old @talk
  }

  if not @is_visitor(speaker) { fail Refusal.not_a_visitor }
  @talk.add(@message(speaker, :whispered, text))
}

fn Game.message(self, speaker: Seat, voice: Voice, text: Str) -> Message {
  Message { round: @proceedings.round, speaker: @names[speaker], voice, text }
}

pub fn Game.recall(self, seat: Seat) -> List<Message> {
  // No whisper reaches an original.
  claim @secrets.members[seat].is_visitor or every said in result { said.voice is :aloud }

  @talk.latest(@is_visitor(seat))
}

// Whether all who may hear this message now recall it as the latest of their twenty, with its
// speaker and its round, while the others recall what they did before.
pub spec fn adds_talk(before: Game, after: Game, speaker: Seat, voice: Voice, text: Str) -> Bool {
  said = Message { round: before.proceedings.round, speaker: before.names[speaker], voice, text }
  every seat in 0..before.names.size {
    after.recall(seat)
      == if voice is :aloud or before.is_visitor(seat) {
        (before.recall(seat) + [said]).last_items(20)
      } else {
        before.recall(seat)
      }
  }
}

pub spec fn keeps_talk(before: Game, after: Game) -> Bool {
  every seat in 0..before.names.size { after.recall(seat) == before.recall(seat) }
}

pub fn Game.inspect(edit self, inspector: Seat, target: Seat, feature: Feature) -> Finding
    fails Refusal {
  // An inspection tells the truth about what was asked, and changes nobody.
  claim if succeeds {
    result.value == @secrets.members[target].looks.values[Int(feature)]
      and result.inspection == Inspection { round: @proceedings.round, inspector, target, feature }
  }

  // It sees the same list that the round's declarations are judged by.
  claim if succeeds {
    @secrets.looks_in(target, @proceedings.round) == @secrets.members[target].looks
  }

  // It adds that to the inspector's findings, and nothing else.
  claim @findings == if succeeds { old @findings + [result] } else { old @findings }
  claim @secrets == old @secrets

  inspection = @proceedings.inspect(inspector, target, feature)
  finding = Finding { inspection, value: @secrets.looks_of(target).value(feature) }
  @findings.push(finding)
  finding
}

pub fn Game.report(edit self, reporter: Seat, word: Str) -> Report fails Refusal {
  // Only the player who has just inspected can report.
  claim if succeeds {
    old @proceedings.phase is :reporting(open) and open.inspector == reporter
  }

  @proceedings.report(reporter, word)
}

pub fn Game.declare(edit self, speaker: Seat, details: [Detail]) fails Refusal {
  @proceedings.declare(speaker, details)
}

// This and `untrace` take names and not seats, since a visitor is refused whatever they name.
pub fn Game.trace(edit self, tracer: Seat, suspect: Name, round: Int, source: Name) -> Trace
    fails Refusal {
  claim if @is_visitor(tracer) { fails :not_an_original }

  // A trace is held as its maker's own, for the players and the round that they named.
  claim if succeeds {
    @notebooks[tracer].traces.has(result)
      and @names.get(result.suspect) == suspect
      and result.round == round
      and @names.get(result.source) == source
  }

  // It leaves no public sign, and no other player's traces change.
  claim identical(@proceedings, old @proceedings)
  claim every seat, was in old @notebooks {
    if fails or seat != tracer { @notebooks[seat] == was }
  }

  if @is_visitor(tracer) { fail Refusal.not_an_original }
  guess = Trace {
    suspect: @seat_named(suspect, in_trace: true),
    round,
    source: @seat_named(source, in_trace: true),
  }

  latest = @proceedings.round
  if not (1 <= round <= latest) { fail Refusal.round_not_begun(latest) }
  if guess.suspect == tracer { fail Refusal.own_list }
  if guess.suspect == guess.source { fail Refusal.own_source }
  @notebooks[tracer].note(guess)
  guess
}

pub fn Game.untrace(edit self, tracer: Seat, suspect: Name, round: Int) fails Refusal {
  claim if @is_visitor(tracer) { fails :not_an_original }

  // The trace that's withdrawn is the one that was named, and it's no longer held.
  claim if succeeds { Notebook.withdraw returned _ }
  claim before Notebook.withdraw(_, seat, withdrawn) {
    (old @names).get(seat) == suspect and withdrawn == round
  }

  claim if not @is_visitor(tracer) and @names.find(suspect) is some(seat) {
    every held in @notebooks[tracer].traces { held.suspect != seat or held.round != round }
  }

  // It leaves no public sign, and no other player's traces change.
  claim identical(@proceedings, old @proceedings)
  claim every seat, was in old @notebooks {
    if fails or seat != tracer { @notebooks[seat] == was }
  }

  if @is_visitor(tracer) { fail Refusal.not_an_original }
  seat = @seat_named(suspect, in_trace: true)
  @notebooks[tracer].withdraw(seat, round)
}

// A copy is taken at once, so its source may be a visitor who has already changed in this recess,
// or who is about to.
pub fn Game.take_copy(edit self, visitor: Seat, source: Seat) fails Refusal {
  // Only a visitor copies, and only in a recess. Nothing public changes.
  claim if succeeds {
    (old self).is_visitor(visitor) and @proceedings.phase is :recess
  }

  claim @proceedings == old @proceedings

  // A visitor who hasn't copied yet can copy anyone else, and only their own list changes.
  claim if not (old self).is_visitor(visitor) {
    fails :not_a_visitor
  } else if @proceedings.phase is not :recess {
    fails :not_in_recess
  } else if not (old self).is_due_to_copy(visitor) {
    fails :already_copied
  } else if source == visitor {
    fails :yourself
  } else {
    succeeds
  }

  claim every seat, member in (old @secrets).members {
    if fails or seat != visitor { @secrets.members[seat] == member }
  }

  // The copy is of the player who was named, and has exactly one mistake.
  claim if succeeds {
    @dossier(visitor).role is :visitor(_, copied) and copied == source
  }

  claim if succeeds {
    distance((old @secrets).members[source].looks, @secrets.members[visitor].looks) == 1
  }

  if not @is_visitor(visitor) { fail Refusal.not_a_visitor }
  if @proceedings.phase is not :recess { fail Refusal.not_in_recess }
  if not @is_due_to_copy(visitor) { fail Refusal.already_copied }
  if source == visitor { fail Refusal.yourself }
  @secrets.take_copy(visitor, source, @proceedings.round + 1)
}

pub fn Game.mark_ready(edit self, seat: Seat) fails Refusal {
  if @is_due_to_copy(seat) { fail Refusal.copy_first }
  @proceedings.mark_ready(seat)
}

pub fn Game.cast(edit self, voter: Seat, ballot: [Seat]) fails Refusal {
  // During the vote, any ballot of the right size is taken, and replaces only this voter's.
  claim succeeds
    == (old @proceedings.phase is :voting
      and ballot.size == seating.original_count(@proceedings.players)
      and Set.of(ballot).size == ballot.size)
  claim if succeeds { @ballots.get(voter) is some(kept) and kept == ballot }
  claim every seat: Seat {
    if fails or seat != voter { @ballots.get(seat) == (old @ballots).get(seat) }
  }

  if @proceedings.phase is not :voting { fail Refusal.not_voting }
  size = seating.original_count(@proceedings.players)
  if ballot.size != size or Set.of(ballot).size != size { fail Refusal.bad_ballot(size) }
  @proceedings.mark_voted(voter)
  @ballots[voter] = copy ballot
}

// Goes on without whoever is awaited. Returns the visitors who had a source chosen for them.
pub fn Game.time_up(edit self) -> List<Seat> {
  claim old @proceedings.phase is :over or stages_left(@proceedings) < stages_left(old @proceedings)

  // A visitor who has already copied keeps that copy.
  claim every seat, member in (old @secrets).members {
    if not (old self).is_due_to_copy(seat) { @secrets.members[seat] == member }
  }

  late = @secrets.seats().filter(seat => @is_due_to_copy(seat))
  for at, visitor in late {
    invariant @secrets.has_one_copy_a_round()
    invariant every seat in 0..@secrets.members.size {
      @secrets.worn_for(seat)
        == (old @secrets).worn_for(seat) + if late[..at].has(seat) { 1 } else { 0 }
    }

    prove not late[..at].has(visitor)
    prove @secrets.worn_for(visitor) == @proceedings.round
    @secrets.take_random_copy(visitor, @proceedings.round + 1)
  }

  @proceedings.move_on()
  late
}

pub fn Game.reveal_all(self) -> Reveal? {
  // The secrets are given out when the game is over, and never before.
  claim (result is not none) == (@proceedings.phase is :over)

  // Each player is counted once, with their real role, the traces that they hold and their latest
  // ballot.
  claim if result is some(revealed) {
    revealed.secrets == @secrets
      and revealed.notebooks == @notebooks
      and revealed.voters.size == @secrets.members.size
      and every seat, voter in revealed.voters {
        voter.is_visitor == @secrets.members[seat].is_visitor
          and if @ballots.get(seat) is some(cast) {
            voter.ballot == cast
          } else {
            voter.ballot == []
          }
      }
  }

  // Nobody is shown as a liar unless they reported something other than what they saw.
  claim if result is some(revealed) {
    every lie in revealed.lies {
      lie.truth != lie.said.value
        and @proceedings.reports.has(lie.said)
        and @findings.has(Finding { inspection: lie.said.inspection, value: lie.truth })
    }
  }

  // A declaration is shown as false exactly when it differs from its maker's list in its round.
  claim if result is some(revealed) {
    every lie in revealed.false_declarations {
      @proceedings.declarations.has(lie.said)
        and lie.truth == truth_of(@secrets, lie.said)
        and lie.truth != lie.said.detail.value
    }
  }

  claim if result is some(revealed) {
    every said in @proceedings.declarations {
      said.detail.value == truth_of(@secrets, said)
        or any lie in revealed.false_declarations { lie.said == said }
    }
  }

  if @proceedings.phase is not :over { return none }
  voters = @secrets.seats().map(seat => {
    Voter { is_visitor: @is_visitor(seat), ballot: @ballots.get(seat) else [] }
  })

  lies = @proceedings.reports.filter_map(said => {
    seen = @findings.first_where(finding => finding.inspection == said.inspection)
      else panic("every report follows an inspection")
    if seen.value == said.value { none } else { Lie { said, truth: seen.value } }
  })

  false_declarations = @proceedings.declarations.filter_map(said => {
    truth = truth_of(@secrets, said)
    if truth == said.detail.value { none } else { FalseDeclaration { said, truth } }
  })

  Reveal { secrets: @secrets, voters, lies, false_declarations, notebooks: @notebooks }
}

fn truth_of(secrets: Family, said: Declaration) -> Value {
  claim result == secrets.looks_in(said.speaker, said.round).values[Int(said.detail.feature)]

  secrets.looks_in(said.speaker, said.round).value(said.detail.feature)
}

pub fn Game.is_due_to_copy(self, seat: Seat) -> Bool {
  // The secrecy proofs let a player know this, so it has to depend only on their own copy.
  claim result
    == (@proceedings.phase is :recess
      and @secrets.members[seat].wearing is some(at)
      and @secrets.copies[at].round <= @proceedings.round)

  at = @secrets.members[seat].wearing else return false
  @proceedings.phase is :recess and @secrets.copies[at].round <= @proceedings.round
}
