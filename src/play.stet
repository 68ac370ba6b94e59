// Makes a player's move in a game, and decides who is told what about it.
import ./board
import ./command { Move, Name }
import ./ending
import ./features { Feature }
import ./game { Game }
import ./meeting { Meeting, stages_left }
import ./refusal { Refusal }
import ./seating { Seat }
import ./speech
import ./wording

pub type Audience = everyone | visitors | only(Seat)

pub data Notice { to: Audience, text: Text }

pub fn hears(current: Game, seat: Seat, audience: Audience) -> Bool {
  // What's meant for one player reaches only them, and what's meant for visitors no original.
  claim if audience is :everyone { result }
  claim if audience is :only(addressee) { result == (seat == addressee) }
  claim if audience is :visitors { result == current.is_visitor(seat) }

  match audience {
    :everyone => true
    :visitors => current.is_visitor(seat)
    :only(addressee) => seat == addressee
  }
}

// Whether a notice tells one player their own secrets, and nobody else.
spec fn is_own_dossier(current: Game, notice: Notice) -> Bool {
  notice.to is :only(seat)
    and seat < current.names.size
    and notice.text == wording.dossier(current.names, current.dossier(seat))
}

// Whether a notice tells the visitors whom one of them copied, and nothing more.
spec fn is_news_of_copy(current: Game, notice: Notice) -> Bool {
  notice.to is :visitors and any visitor in 0..current.names.size {
    current.dossier(visitor).role is :visitor(_, source)
      and notice.text == wording.copies(current.names, visitor, source)
  }
}

// What's said as a game begins.
pub fn opening(current: Game, starter: Seat) -> List<Notice> {
  // Apart from each player's own dossier, it's made from what's public.
  claim current.proceedings.phase is :over or every notice in result {
    notice.text == wording.opening(
      current.names[starter],
      seating.visitor_count(current.proceedings.players),
    )
      or prompts(current.names, current.proceedings).has(notice)
      or is_own_dossier(current, notice)
  }

  visitors = seating.visitor_count(current.names.size)
  [announce(wording.opening(current.names[starter], visitors))]
    + List.filled_by(current.names.size, seat => briefing(current, seat))
    + new_stage(current)
}

pub fn perform(edit current: Game, seat: Seat, move: Move) -> List<Notice> fails Refusal {
  // The rest of the table is told where an inspector looks, and nothing more.
  claim if succeeds and move is :inspect(_, _) {
    current.proceedings.phase is :reporting(inspection) and every notice in result {
      notice.to == :only(seat) or notice.text == wording.inspects(current.names, inspection)
    }
  }

  // Nobody can take another player's turn.
  claim if succeeds and move is :inspect(_, _) {
    (old current).proceedings.phase == :inspecting(seat)
  }

  claim if succeeds and move is :report(_) {
    (old current).proceedings.phase is :reporting(open) and open.inspector == seat
  }

  // A ballot is cast as the mover's own, and for the players that they named.
  claim if succeeds and move is :vote(_) { Game.cast returned _ }
  claim before Game.cast(_, voter, ballot) {
    voter == seat and move is :vote(named) and are_seats_of((old current).names, ballot, named)
  }

  // A declaration or a trace is the mover's own, as they typed it.
  claim if succeeds and move is :declare(_) { Meeting.declare returned _ }
  claim before Meeting.declare(_, speaker, details) {
    speaker == seat and move is :declare(typed) and details == typed
  }

  claim if succeeds and move is :trace(_, _, _) { Game.trace returned _ }
  claim before Game.trace(_, tracer, suspect, round, source) {
    tracer == seat and move == :trace(suspect, round, source)
  }

  // A trace is only withdrawn by its maker, and as they typed it.
  claim if succeeds and move is :untrace(_, _) { Game.untrace returned _ }
  claim before Game.untrace(_, tracer, suspect, round) {
    tracer == seat and move == :untrace(suspect, round)
  }

  // A move changes nobody's name or role.
  claim current.names == old current.names
  claim every each in 0..current.names.size {
    current.is_visitor(each) == (old current).is_visitor(each)
  }

  // Nothing about a copy or a whisper is addressed to an original.
  claim if succeeds and move is :copy(_) | :whisper(_) {
    current.is_visitor(seat)
      and every notice in result { notice.to is :visitors or notice.to == :only(seat) }
  }

  // A copy makes just the news of it and its maker's briefing.
  claim if succeeds and move is :copy(name) {
    result.size == 2
      and current.names.find(name) is some(source)
      and result[0] == tell_visitors(wording.copies(current.names, seat, source))
      and result[1] == briefing(current, seat)
  }

  // A whisper is first heard without a label.
  claim if succeeds and move is :whisper(text) {
    result == [tell_visitors(speech.whisper(current.names[seat], text))]
  }

  // The only move that counts as talk is a whisper that's taken.
  claim if succeeds and move is :whisper(text) {
    game.adds_talk(old current, current, seat, :whispered, text)
  } else {
    game.keeps_talk(old current, current)
  }

  // A recall is never refused, changes nothing, and is answered in private.
  claim if move is :recall {
    succeeds
      and identical(current, old current)
      and result == [Notice { to: :only(seat), text: speech.recall(current.recall(seat)) }]
  }

  stage = current.proceedings.stage()
  notices: List<Notice> = match move {
    :me => [briefing(current, seat)]
    :board => {
      Meeting { reports, declarations, .. } = current.proceedings
      [tell(seat, board.draw(current.names, reports, declarations))]
    }
    :recall => [tell(seat, speech.recall(current.recall(seat)))]
    :inspect(name, feature) => {
      target = current.seat_named(name)
      inspect(edit current, seat, target, feature)
    }
    :report(word) => {
      report = current.report(seat, word)
      [announce(wording.report(current.names, report))]
    }
    :declare(details) => {
      current.declare(seat, details)
      [announce(wording.declares(current.names[seat], current.proceedings.round, details))]
    }
    :trace(suspect, round, source) => {
      guess = current.trace(seat, suspect, round, source)
      [tell(seat, wording.traced(current.names, guess))]
    }
    :untrace(suspect, round) => {
      current.untrace(seat, suspect, round)
      [tell(seat, wording.untraced(suspect, round))]
    }
    :copy(name) => {
      source = current.seat_named(name)
      current.take_copy(seat, source)
      after_copy(current, seat)
    }
    :whisper(message) => {
      current.whisper(seat, message)
      [tell_visitors(speech.whisper(current.names[seat], message))]
    }
    :ready => {
      current.mark_ready(seat)
      [announce("{current.names[seat]} is ready.")]
    }
    :vote(named) => {
      ballot = seats_named(current, named)
      current.cast(seat, ballot)
      [tell(seat, wording.ballot(current.names, ballot)), announce("{current.names[seat]} votes.")]
    }
  }

  if current.proceedings.stage() == stage { notices } else { notices + new_stage(current) }
}

pub fn time_up(edit current: Game) -> List<Notice> {
  claim old current.proceedings.phase is :over
    or stages_left(current.proceedings) < stages_left(old current.proceedings)

  // A late visitor is told their new list, and their fellows only its source. The rest is made from
  // what's public.
  claim current.proceedings.phase is :over or every notice in result {
    notice == announce(wording.time_up(current.names, old current.proceedings))
      or prompts(current.names, current.proceedings).has(notice)
      or is_own_dossier(current, notice)
      or is_news_of_copy(current, notice)
  }

  var notices: List<Notice> = [announce(wording.time_up(current.names, current.proceedings))]
  for visitor in current.time_up() { notices.append(after_copy(current, visitor)) }
  notices + new_stage(current)
}

fn seats_named(current: Game, named: [Name]) -> List<Seat> fails Refusal {
  claim if succeeds { are_seats_of(current.names, result, named) }

  named.map(name => current.seat_named(name))
}

spec fn are_seats_of(names: [Name], seats: [Seat], named: [Name]) -> Bool {
  seats.size == named.size and every at, seat in seats { names.get(seat) == named[at] }
}

fn after_copy(current: Game, visitor: Seat) -> List<Notice> {
  claim every notice in result {
    is_own_dossier(current, notice) or is_news_of_copy(current, notice)
  }

  :visitor(_, source) = current.dossier(visitor).role else panic("only visitors copy")
  [tell_visitors(wording.copies(current.names, visitor, source)), briefing(current, visitor)]
}

fn inspect(edit current: Game, seat: Seat, target: Seat, feature: Feature) -> List<Notice>
    fails Refusal {
  finding = current.inspect(seat, target, feature)
  [
    announce(wording.inspects(current.names, finding.inspection)),
    tell(seat, wording.finding(current.names, finding)),
  ]
}

fn new_stage(current: Game) -> List<Notice> {
  claim current.proceedings.phase is :over or result == prompts(current.names, current.proceedings)

  shown = reveal_text(current) else return prompts(current.names, current.proceedings)
  [announce("\n{shown}\nTo play again, type: start")]
}

pub fn reveal_text(current: Game) -> Text? {
  claim (result is not none) == (current.proceedings.phase is :over)

  ending.text(current.names, try current.reveal_all())
}

// Announces the stage that the meeting has just reached, and prompts whoever has to act. It isn't
// handed the game, so it can't give a secret away.
pub fn prompts(names: [Name], proceedings: Meeting) -> List<Notice> {
  var notices = List<Notice>()
  if wording.stage(names, proceedings) is some(text) { notices.push(announce(text)) }
  match proceedings.phase {
    :inspecting(seat) => notices.push(tell(seat, wording.your_turn()))
    :recess => notices.push(tell_visitors(wording.time_to_copy()))
    :reporting(_) | :voting | :over => {}
  }

  notices
}

pub fn briefing(current: Game, seat: Seat) -> Notice {
  tell(seat, wording.dossier(current.names, current.dossier(seat)))
}

pub fn reminder(current: Game, seat: Seat) -> Text? {
  wording.reminder(current.names, current.proceedings, seat, current.progress(seat))
}

fn announce(text: Str) -> Notice { Notice { to: :everyone, text } }

fn tell_visitors(text: Str) -> Notice { Notice { to: :visitors, text } }

fn tell(seat: Seat, text: Str) -> Notice { Notice { to: :only(seat), text } }
