// Seats 0, 1 and 2 are the originals.
fn outcome(ballots: List<List<Seat>>) -> Side {
  winner(List.filled_by(5, seat => Voter { is_visitor: seat >= 3, ballot: ballots[seat] }))
}

expect outcome([[0, 1, 2], [0, 1, 2], [0, 1, 2], [0, 3, 4], [0, 3, 4]]) == :committee

// One mistake loses, if the visitors vote so as to make use of it.
expect outcome([[0, 1, 3], [0, 1, 2], [0, 1, 2], [0, 3, 4], [0, 3, 4]]) == :visitors
expect outcome([[0, 1, 3], [0, 1, 2], [0, 1, 2], [0, 2, 3], [1, 2, 4]]) == :committee

// Ties go to the visitors.
expect outcome([[], [0, 1, 2], [0, 1, 2], [0, 3, 4], [0, 3, 4]]) == :visitors
expect outcome([[], [], [], [], []]) == :visitors
