// How big a game is.

pub const min_players = 5
pub const max_players = 9

pub type Headcount = Int where min_players <= it <= max_players

// A player's position at the table, from 0.
pub type Seat = Size

pub fn seats(players: Size) -> List<Seat> { List.filled_by(players, seat => seat) }

pub fn visitor_count(players: Headcount) -> Size {
  // There's always a visitor for another to copy, and the originals are always the majority.
  claim 2 <= result and result < players - result

  if players <= 7 { 2 } else { 3 }
}

pub fn original_count(players: Headcount) -> Size { players - visitor_count(players) }

// A small table gets an extra round, so that every game has 20 to 27 turns.
pub fn round_count(players: Headcount) -> Size {
  if players <= 6 { 4 } else { 3 }
}
