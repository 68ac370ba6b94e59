// Judges the traces of a game that's over, and works out what each player has earned.
import ./family { Likeness }
import ./game { Reveal }
import ./seating { Seat }
import ./tracing { Notebook, Trace }
import ./vote

const for_right_trace = 2
const for_wrong_trace = -1
const for_untraced_copy = 3
const for_winning = 5

// How an original's traces did, or a visitor's copies.
pub type Merit = original(right: Size, wrong: Size) | visitor(untraced: Size)

pub data Score { seat: Seat, has_won: Bool, merit: Merit }

pub fn Score.points(self) -> Int {
  earned = match @merit {
    :original(right, wrong) => right * for_right_trace + wrong * for_wrong_trace
    :visitor(untraced) => untraced * for_untraced_copy
  }

  if @has_won { earned + for_winning } else { earned }
}

// Everyone's score, from the highest, with ties in the order of seats.
pub fn ranking(revealed: Reveal) -> List<Score> {
  scores = revealed.secrets.seats().map(seat => score_of(revealed, seat))
  scores.sorted_by(score => (-score.points(), score.seat))
}

fn score_of(revealed: Reveal, seat: Seat) -> Score {
  Reveal { secrets, voters, notebooks, .. } = revealed
  merit: Merit = if secrets.is_visitor(seat) {
    :visitor(
      secrets.copies.count(made => made.visitor == seat and tracers(notebooks, made).is_empty())
    )
  } else {
    held = notebooks[seat].traces
    right = held.count(guess => secrets.copies.any(made => guess == right_trace(made)))
    :original(right, held.size - right)
  }

  Score { seat, has_won: secrets.is_visitor(seat) == (vote.winner(voters) is :visitors), merit }
}

// Who traced a copy rightly, in the order of their seats.
pub fn tracers(notebooks: [Notebook], made: Likeness) -> List<Seat> {
  seating.seats(notebooks.size).filter(seat => notebooks[seat].traces.has(right_trace(made)))
}

fn right_trace(made: Likeness) -> Trace {
  Trace { suspect: made.visitor, round: made.round, source: made.source }
}
