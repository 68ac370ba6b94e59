// One player's guesses at who copied whom. Nothing here knows whether they're right.
import ./refusal { Refusal }
import ./seating { Seat }

// A guess that the list that `suspect` wore in `round` was copied from `source`.
pub data Trace { suspect: Seat, round: Int, source: Seat }

pub type Notebook { pub readonly traces: List<Trace> = [] }

pub fn Notebook.new() -> Notebook { Notebook {} }

// Replaces any trace of the same list.
pub fn Notebook.note(edit self, guess: Trace) {
  @traces = others(@traces, guess.suspect, guess.round) + [guess]
}

pub fn Notebook.withdraw(edit self, suspect: Seat, round: Int) fails Refusal {
  if not @traces.any(held => held.is_of(suspect, round)) { fail Refusal.no_such_trace }
  @traces = others(@traces, suspect, round)
}

fn others(traces: [Trace], suspect: Seat, round: Int) -> List<Trace> {
  traces.filter(held => not held.is_of(suspect, round))
}

fn Trace.is_of(self, suspect: Seat, round: Int) -> Bool { @suspect == suspect and @round == round }
