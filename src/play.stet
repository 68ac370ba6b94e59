// Makes a player's move in a game, and decides who is told what about it.
import ./command { Move }
import ./game { Game }
import ./refusal { Refusal }
import ./seating { Seat }
import ./wording

pub type Audience = everyone | only(Seat)

pub data Notice { to: Audience, text: Text }

pub fn hears(seat: Seat, audience: Audience) -> Bool {
  match audience {
    :everyone => true
    :only(addressee) => seat == addressee
  }
}

// What's said as a game begins.
pub fn opening(current: Game, starter: Seat) -> List<Notice> {
  visitors = seating.visitor_count(current.names.size)
  [announce(wording.opening(current.names[starter], visitors))]
    + List.filled_by(current.names.size, seat => briefing(current, seat))
}

pub fn perform(edit current: Game, seat: Seat, move: Move) -> List<Notice> fails Refusal {
  match move {
    :me => [briefing(current, seat)]
  }
}

fn briefing(current: Game, seat: Seat) -> Notice {
  tell(seat, wording.dossier(current.names, current.dossier(seat)))
}

fn announce(text: Str) -> Notice { Notice { to: :everyone, text } }

fn tell(seat: Seat, text: Str) -> Notice { Notice { to: :only(seat), text } }
