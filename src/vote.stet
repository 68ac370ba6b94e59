// Counts the final vote.
import ./seating { Seat }

// `ballot` is whom this player names as the originals. It's empty if they didn't vote.
pub data Voter { is_visitor: Bool, ballot: List<Seat> }

pub type Side = committee | visitors

pub fn votes_for(voters: [Voter], seat: Seat) -> Int {
  voters.count(voter => voter.ballot.has(seat))
}

// `voters` has each player, in the order of their seats.
pub fn winner(voters: [Voter]) -> Side {
  // The committee wins exactly when every original has more votes than every visitor.
  claim (result == :committee) == every original in 0..voters.size {
    every visitor in 0..voters.size {
      if not voters[original].is_visitor and voters[visitor].is_visitor {
        voters.count(voter => voter.ballot.has(original))
          > voters.count(voter => voter.ballot.has(visitor))
      }
    }
  }

  for original in 0..voters.size {
    for visitor in 0..voters.size {
      if not voters[original].is_visitor
          and voters[visitor].is_visitor
          and votes_for(voters, original) <= votes_for(voters, visitor) {
        return :visitors
      }
    }
  }

  :committee
}

// If the originals all name exactly the originals, nothing that the visitors do can beat them.
pub proof fn originals_who_agree_win(voters: [Voter]) {
  require voters.count(voter => voter.is_visitor) < voters.count(voter => not voter.is_visitor)
  require every voter in voters {
    every seat in 0..voters.size {
      if not voter.is_visitor { voter.ballot.has(seat) == not voters[seat].is_visitor }
    }
  }

  claim winner(voters) == :committee
}
