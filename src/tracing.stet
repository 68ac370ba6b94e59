// One player's guesses at who copied whom. Nothing here knows whether they're right.
import ./refusal { Refusal }
import ./seating { Seat }

// A guess that the list that `suspect` wore in `round` was copied from `source`.
pub data Trace { suspect: Seat, round: Int, source: Seat }

pub type Notebook { pub readonly traces: List<Trace> = [] }
  // Nobody can hedge, or score twice for one copy: there's at most one trace of each list.
  claim every at, held in @traces {
    every earlier in 0..at {
      @traces[earlier].suspect != held.suspect or @traces[earlier].round != held.round
    }
  }

pub fn Notebook.new() -> Notebook { Notebook {} }

pub fn Notebook.note(edit self, guess: Trace) {
  // It replaces any trace of the same list, and no other.
  claim every held: Trace {
    @traces.has(held)
      == if held.suspect == guess.suspect and held.round == guess.round {
        held == guess
      } else {
        (old @traces).has(held)
      }
  }

  @traces = others(@traces, guess.suspect, guess.round) + [guess]
}

pub fn Notebook.withdraw(edit self, suspect: Seat, round: Int) fails Refusal {
  // It withdraws the trace of that list, if there is one, and no other.
  claim succeeds == any held in old @traces { held.suspect == suspect and held.round == round }
  claim every held: Trace {
    @traces.has(held)
      == ((old @traces).has(held) and (held.suspect != suspect or held.round != round))
  }

  if not @traces.any(held => held.is_of(suspect, round)) { fail Refusal.no_such_trace }
  @traces = others(@traces, suspect, round)
}

fn others(traces: [Trace], suspect: Seat, round: Int) -> List<Trace> {
  traces.filter(held => not held.is_of(suspect, round))
}

fn Trace.is_of(self, suspect: Seat, round: Int) -> Bool { @suspect == suspect and @round == round }
