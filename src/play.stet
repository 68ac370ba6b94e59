// Makes a player's move in a game, and decides who is told what about it.
import ./board
import ./command { Move, Name }
import ./ending
import ./features { Feature }
import ./game { Game }
import ./meeting { Meeting, stages_left }
import ./refusal { Refusal }
import ./seating { Seat }
import ./wording

pub type Audience = everyone | visitors | only(Seat)

pub data Notice { to: Audience, text: Text }

pub fn hears(current: Game, seat: Seat, audience: Audience) -> Bool {
  // What's meant for one player reaches only them, and what's meant for visitors no original.
  claim if audience is :everyone { result }
  claim if audience is :only(addressee) { result == (seat == addressee) }
  claim if audience is :visitors { result == current.is_visitor(seat) }

  match audience {
    :everyone => true
    :visitors => current.is_visitor(seat)
    :only(addressee) => seat == addressee
  }
}

// Whether a notice tells one player their own secrets, and nobody else.
spec fn is_own_dossier(current: Game, notice: Notice) -> Bool {
  notice.to is :only(seat)
    and seat < current.names.size
    and notice.text == wording.dossier(current.names, current.dossier(seat))
}

// Whether a notice tells the visitors whom one of them copied, and nothing more.
spec fn is_news_of_copy(current: Game, notice: Notice) -> Bool {
  notice.to is :visitors and any visitor in 0..current.names.size {
    current.dossier(visitor).role is :visitor(_, source)
      and notice.text == wording.copies(current.names, visitor, source)
  }
}

// What's said as a game begins.
pub fn opening(current: Game, starter: Seat) -> List<Notice> {
  // Apart from each player's own dossier, it's made from what's public.
  claim current.proceedings.phase is :over or every notice in result {
    notice.text == wording.opening(
      current.names[starter],
      seating.visitor_count(current.proceedings.players),
    )
      or prompts(current.names, current.proceedings).has(notice)
      or is_own_dossier(current, notice)
  }

  visitors = seating.visitor_count(current.names.size)
  [announce(wording.opening(current.names[starter], visitors))]
    + List.filled_by(current.names.size, seat => briefing(current, seat))
    + new_stage(current)
}

pub fn perform(edit current: Game, seat: Seat, move: Move) -> List<Notice> fails Refusal {
  // A move changes nobody's name or role, and only a whisper that's taken counts as talk.
  claim keeps_roles(old current, current)
  claim if fails or move is not :whisper(_) { game.keeps_talk(old current, current) }

  // A recall is never refused, and a move that's taken keeps its promise.
  claim if move is :recall { succeeds }
  claim if succeeds { keeps_promise(old current, current, seat, move, result) }

  // These four moves are handed on as the mover's own, and as they typed them.
  claim if succeeds and move is :declare(_) { Meeting.declare returned _ }
  claim before Meeting.declare(_, speaker, details) {
    speaker == seat and move is :declare(typed) and details == typed
  }

  claim if succeeds and move is :trace(_, _, _) { Game.trace returned _ }
  claim before Game.trace(_, tracer, suspect, round, source) {
    tracer == seat and move == :trace(suspect, round, source)
  }

  claim if succeeds and move is :untrace(_, _) { Game.untrace returned _ }
  claim before Game.untrace(_, tracer, suspect, round) {
    tracer == seat and move == :untrace(suspect, round)
  }

  claim if succeeds and move is :vote(_) { Game.cast returned _ }
  claim before Game.cast(_, voter, ballot) {
    voter == seat and move is :vote(named) and are_seats_of((old current).names, ballot, named)
  }

  stage = current.proceedings.stage()
  notices: List<Notice> = match move {
    :me => [briefing(current, seat)]
    :board => {
      Meeting { reports, declarations, .. } = current.proceedings
      [tell(seat, board.draw(current.names, reports, declarations))]
    }
    :recall => [tell(seat, wording.recall(current.recall(seat)))]
    :inspect(name, feature) => {
      target = current.seat_named(name)
      inspect(edit current, seat, target, feature)
    }
    :report(word) => {
      report = current.report(seat, word)
      [announce(wording.report(current.names, report))]
    }
    :declare(details) => {
      current.declare(seat, details)
      [announce(wording.declares(current.names[seat], current.proceedings.round, details))]
    }
    :trace(suspect, round, source) => {
      guess = current.trace(seat, suspect, round, source)
      [tell(seat, wording.traced(current.names, guess))]
    }
    :untrace(suspect, round) => {
      current.untrace(seat, suspect, round)
      [tell(seat, wording.untraced(suspect, round))]
    }
    :copy(name) => {
      source = current.seat_named(name)
      current.take_copy(seat, source)
      after_copy(current, seat)
    }
    :whisper(message) => {
      current.whisper(seat, message)
      [tell_visitors(wording.whisper(current.names[seat], message))]
    }
    :ready => {
      current.mark_ready(seat)
      [announce(wording.is_ready(current.names[seat]))]
    }
    :vote(named) => {
      ballot = seats_named(current, named)
      current.cast(seat, ballot)
      [
        tell(seat, wording.ballot(current.names, ballot)),
        announce(wording.votes(current.names[seat])),
      ]
    }
  }

  if current.proceedings.stage() == stage { notices } else { notices + new_stage(current) }
}

spec fn keeps_roles(before: Game, after: Game) -> Bool {
  after.names == before.names
    and every seat in 0..after.names.size { after.is_visitor(seat) == before.is_visitor(seat) }
}

// What players rely on of a move that has been taken, and of the notices that it made.
spec fn keeps_promise(
  before: Game,
  after: Game,
  seat: Seat,
  move: Move,
  notices: [Notice],
) -> Bool {
  match move {
    // It changes nothing, and is answered in private.
    :recall => identical(after, before)
      and notices == [Notice { to: :only(seat), text: wording.recall(after.recall(seat)) }]

    // It was this player's turn, and the rest of the table is only told where they looked.
    :inspect(_, _) => before.proceedings.phase == :inspecting(seat)
      and after.proceedings.phase is :reporting(inspection)
      and every notice in notices {
        notice.to == :only(seat) or notice.text == wording.inspects(after.names, inspection)
      }

    // This player had just inspected.
    :report(_) => before.proceedings.phase is :reporting(open) and open.inspector == seat

    // A visitor made it. Their fellows get the news, they get their briefing, and that's all.
    :copy(name) => after.is_visitor(seat)
      and after.names.find(name) is some(source)
      and notices.size == 2
      and notices[0] == Notice { to: :visitors, text: wording.copies(after.names, seat, source) }
      and notices[1].to == :only(seat)
      and notices[1] == briefing(after, seat)

    // A visitor said it, only visitors hear it, and it's kept for them to recall.
    :whisper(text) => after.is_visitor(seat)
      and notices == [Notice { to: :visitors, text: wording.whisper(after.names[seat], text) }]
      and game.adds_talk(before, after, seat, :whispered, text)

    // The whole table hears it as it was typed, for the latest round to have begun.
    :declare(details) =>
      notices == [announce(wording.declares(after.names[seat], before.proceedings.round, details))]

    // This player counts as having voted, whomever they named.
    :vote(_) => meeting.marks_voted(before.proceedings, after.proceedings, seat)

    :me | :board | :trace(_, _, _) | :untrace(_, _) | :ready => true
  }
}

pub fn time_up(edit current: Game) -> List<Notice> {
  claim old current.proceedings.phase is :over
    or stages_left(current.proceedings) < stages_left(old current.proceedings)

  // A late visitor is told their new list, and their fellows only its source. The rest is made from
  // what's public.
  claim current.proceedings.phase is :over or every notice in result {
    notice == announce(wording.time_up(current.names, old current.proceedings))
      or prompts(current.names, current.proceedings).has(notice)
      or is_own_dossier(current, notice)
      or is_news_of_copy(current, notice)
  }

  var notices: List<Notice> = [announce(wording.time_up(current.names, current.proceedings))]
  for visitor in current.time_up() { notices.append(after_copy(current, visitor)) }
  notices + new_stage(current)
}

fn seats_named(current: Game, named: [Name]) -> List<Seat> fails Refusal {
  claim if succeeds { are_seats_of(current.names, result, named) }

  named.map(name => current.seat_named(name))
}

spec fn are_seats_of(names: [Name], seats: [Seat], named: [Name]) -> Bool {
  seats.size == named.size and every at, seat in seats { names.get(seat) == named[at] }
}

fn after_copy(current: Game, visitor: Seat) -> List<Notice> {
  claim every notice in result {
    is_own_dossier(current, notice) or is_news_of_copy(current, notice)
  }

  :visitor(_, source) = current.dossier(visitor).role else panic("only visitors copy")
  [tell_visitors(wording.copies(current.names, visitor, source)), briefing(current, visitor)]
}

fn inspect(edit current: Game, seat: Seat, target: Seat, feature: Feature) -> List<Notice>
    fails Refusal {
  finding = current.inspect(seat, target, feature)
  [
    announce(wording.inspects(current.names, finding.inspection)),
    tell(seat, wording.finding(current.names, finding)),
  ]
}

fn new_stage(current: Game) -> List<Notice> {
  claim current.proceedings.phase is :over or result == prompts(current.names, current.proceedings)

  shown = reveal_text(current) else return prompts(current.names, current.proceedings)
  [announce(wording.game_ends(shown))]
}

pub fn reveal_text(current: Game) -> Text? {
  claim (result is not none) == (current.proceedings.phase is :over)

  ending.text(current.names, try current.reveal_all())
}

// Announces the stage that the meeting has just reached, and prompts whoever has to act. It isn't
// handed the game, so it can't give a secret away.
pub fn prompts(names: [Name], proceedings: Meeting) -> List<Notice> {
  var notices = List<Notice>()
  if wording.stage(names, proceedings) is some(text) { notices.push(announce(text)) }
  match proceedings.phase {
    :inspecting(seat) => notices.push(tell(seat, wording.your_turn()))
    :recess => notices.push(tell_visitors(wording.time_to_copy()))
    :reporting(_) | :voting | :over => {}
  }

  notices
}

pub fn briefing(current: Game, seat: Seat) -> Notice {
  tell(seat, wording.dossier(current.names, current.dossier(seat)))
}

pub fn reminder(current: Game, seat: Seat) -> Text? {
  wording.reminder(current.names, current.proceedings, seat, current.progress(seat))
}

fn announce(text: Str) -> Notice { Notice { to: :everyone, text } }

fn tell_visitors(text: Str) -> Notice { Notice { to: :visitors, text } }

fn tell(seat: Seat, text: Str) -> Notice { Notice { to: :only(seat), text } }
