// Judges the traces of a game that's over, and works out what each player has earned.
import ./family { Likeness }
import ./game { Reveal }
import ./seating { Seat }
import ./tracing { Notebook, Trace }
import ./vote

const for_right_trace = 2
const for_wrong_trace = -1
const for_untraced_copy = 3
const for_winning = 5

// How an original's traces did, or a visitor's copies.
pub type Merit = original(right: Size, wrong: Size) | visitor(untraced: Size)

pub data Score { seat: Seat, has_won: Bool, merit: Merit }

pub fn Score.points(self) -> Int {
  earned = match @merit {
    :original(right, wrong) => right * for_right_trace + wrong * for_wrong_trace
    :visitor(untraced) => untraced * for_untraced_copy
  }

  if @has_won { earned + for_winning } else { earned }
}

// A player's points, by README.md. The numbers are repeated here, so that claims don't take them
// from the code that they judge.
spec fn points_owed(revealed: Reveal, seat: Seat) -> Int {
  Reveal { secrets, voters, notebooks, .. } = revealed
  if secrets.members.get(seat)?.is_visitor == true {
    untraced = secrets.copies.count(made => made.visitor == seat and not is_traced(notebooks, made))
    3 * untraced + if vote.winner(voters) is :visitors { 5 } else { 0 }
  } else {
    notebook = notebooks.get(seat) else return 0
    right = notebook.traces.count(guess => is_right(secrets.copies, guess))
    wrong = notebook.traces.count(guess => not is_right(secrets.copies, guess))
    2 * right - wrong + if vote.winner(voters) is :committee { 5 } else { 0 }
  }
}

spec fn is_traced(notebooks: [Notebook], made: Likeness) -> Bool {
  any notebook in notebooks {
    any guess in notebook.traces { describes(guess, made) }
  }
}

spec fn is_right(copies: [Likeness], guess: Trace) -> Bool {
  any made in copies { describes(guess, made) }
}

spec fn describes(guess: Trace, made: Likeness) -> Bool {
  guess.suspect == made.visitor and guess.round == made.round and guess.source == made.source
}

pub fn ranking(revealed: Reveal) -> List<Score> {
  // Everyone is listed once, with the points that they're owed.
  claim result.size == revealed.secrets.members.size
  claim every seat in 0..result.size {
    any score in result { score.seat == seat }
  }

  claim every score in result { score.points() == points_owed(revealed, score.seat) }

  // The highest come first, and ties are in the order of seats.
  claim every at in 1..result.size {
    result[at - 1].points() > result[at].points()
      or (result[at - 1].points() == result[at].points() and result[at - 1].seat <= result[at].seat)
  }

  scores = revealed.secrets.seats().map(seat => score_of(revealed, seat))
  scores.sorted_by(score => (-score.points(), score.seat))
}

fn score_of(revealed: Reveal, seat: Seat) -> Score {
  claim result.seat == seat and result.points() == points_owed(revealed, seat)

  Reveal { secrets, voters, notebooks, .. } = revealed
  merit: Merit = if secrets.is_visitor(seat) {
    :visitor(
      secrets.copies.count(made => made.visitor == seat and tracers(notebooks, made).is_empty())
    )
  } else {
    held = notebooks[seat].traces
    right = held.count(guess => secrets.copies.any(made => guess == right_trace(made)))
    :original(right, held.size - right)
  }

  Score { seat, has_won: secrets.is_visitor(seat) == (vote.winner(voters) is :visitors), merit }
}

// Who traced a copy rightly, in the order of their seats.
pub fn tracers(notebooks: [Notebook], made: Likeness) -> List<Seat> {
  claim every seat, notebook in notebooks {
    result.has(seat) == any guess in notebook.traces { describes(guess, made) }
  }

  claim result.is_empty() == not is_traced(notebooks, made)

  seating.seats(notebooks.size).filter(seat => notebooks[seat].traces.has(right_trace(made)))
}

fn right_trace(made: Likeness) -> Trace {
  Trace { suspect: made.visitor, round: made.round, source: made.source }
}
