// The secrets of one game: who the visitors are, everyone's list, and every copy that was taken.
import ./features { Feature, Looks, distance }
import ./seating { Headcount, Seat }

// The record of one copy.
pub data Likeness {
  visitor: Seat,
  round: Int,  // the round that it was made for
  looks: Looks,
  source: Seat,
  source_looks: Looks,  // the source's list at that moment
  parent: Size?,        // which copy that list was, or none if the source is an original
}

pub fn Likeness.mistake(self) -> Feature {
  claim @source_looks.values[Int(result)] != @looks.values[Int(result)]

  @source_looks.differences(@looks).first() else panic("every copy has a mistake")
}

// `wearing` is a visitor's latest copy.
pub data Member { is_visitor: Bool, looks: Looks, wearing: Size? = none }

pub type Family { pub readonly members: List<Member>, pub readonly copies: List<Likeness> = [] }
  // Every copy on record was taken from someone else, and has exactly one mistake.
  claim every made in @copies {
    made.source != made.visitor and distance(made.source_looks, made.looks) == 1
  }

  // Any two originals differ in at least three features.
  claim every seat, member in @members {
    every earlier in 0..seat {
      if not member.is_visitor and not @members[earlier].is_visitor {
        distance(@members[earlier].looks, member.looks) >= 3
      }
    }
  }

  // A visitor's list is the one on record. An original has none.
  claim every seat, member in @members {
    if member.wearing is some(at) {
      member.is_visitor
        and at < @copies.size
        and @copies[at].visitor == seat
        and @copies[at].looks == member.looks
    }
  }

  // Each copy is filed under the list that it was taken from, which is an earlier copy of the
  // source's or else an original's own list.
  claim every at, made in @copies {
    if made.parent is some(parent) {
      parent < at
        and @copies[parent].visitor == made.source
        and @copies[parent].looks == made.source_looks
    } else {
      made.source < @members.size
        and not @members[made.source].is_visitor
        and @members[made.source].looks == made.source_looks
    }
  }

// The round of the copy that a player is wearing, or 0 if they have none.
pub spec fn Family.worn_for(self, seat: Int) -> Int {
  at = @members.get(seat)?.wearing else return 0
  @copies.get(at)?.round else 0
}

// Whether each visitor has exactly one copy for each round, up to that of the one they're wearing.
pub spec fn Family.has_one_copy_a_round(self) -> Bool {
  (every seat in 0..@members.size {
    every round in 1..@worn_for(seat) + 1 {
      any made in @copies { made.visitor == seat and made.round == round }
    }
  })
    and every at, made in @copies {
      1 <= made.round <= @worn_for(made.visitor) and every earlier in 0..at {
        @copies[earlier].visitor != made.visitor or @copies[earlier].round < made.round
      }
    }
}

pub fn deal(players: Headcount) -> Family {
  claim result.members.size == players
  claim result.members.count(member => member.is_visitor) == seating.visitor_count(players)

  // A visitor never starts with a list of their own.
  claim every member in result.members { member.is_visitor == (member.wearing is not none) }

  // Each first copy is of an original.
  claim every made in result.copies { made.round == 1 and not result.is_visitor(made.source) }
  claim result.has_one_copy_a_round()

  var members = List<Member>()
  for _ in 0..players {
    invariant members.count(member => member.is_visitor) == 0

    looks = features.draw_unlike(members.map(member => member.looks))
    members.push(Member { is_visitor: false, looks })
  }

  while members.count(member => member.is_visitor) < seating.visitor_count(players) {
    members[Random.below(players)].is_visitor = true
  }

  // Each visitor's own list is now replaced, and nobody ever sees it.
  var family = Family { members }
  originals = family.originals()
  for seat in 0..players {
    invariant family.members.count(member => member.is_visitor) == seating.visitor_count(players)
    invariant every made in family.copies { made.round == 1 and made.parent is none }
    invariant every original in originals { not family.members[original].is_visitor }
    invariant every later in seat..players { family.members[later].wearing is none }

    if family.is_visitor(seat) { family.take_copy(seat, pick(originals), 1) }
  }

  family
}

pub fn Family.is_visitor(self, seat: Seat) -> Bool { @members[seat].is_visitor }

pub fn Family.looks_of(self, seat: Seat) -> Looks { @members[seat].looks }

// The list that a player wore in a round that has begun.
pub fn Family.looks_in(self, seat: Seat, round: Int) -> Looks {
  claim if @members[seat].is_visitor {
    any made in @copies {
      made.visitor == seat and made.round == round and made.looks == result
    }
  } else {
    result == @members[seat].looks
  }

  if not @is_visitor(seat) { return @looks_of(seat) }
  @copies.first_where(made => made.visitor == seat and made.round == round)?.looks
    else panic("a visitor has a copy for every round")
}

pub fn Family.seats(self) -> List<Seat> { seating.seats(@members.size) }

pub fn Family.visitors(self) -> List<Seat> { @seats().filter(seat => @is_visitor(seat)) }

pub fn Family.originals(self) -> List<Seat> { @seats().filter(seat => not @is_visitor(seat)) }

// Gives a visitor a copy of the list that `source` has now.
pub fn Family.take_copy(edit self, visitor: Seat, source: Seat, round: Int) {
  require visitor < @members.size and source < @members.size
  require @is_visitor(visitor) and source != visitor
  require not @is_visitor(source) or @members[source].wearing is not none

  // The copy has exactly one mistake.
  claim distance((old self).looks_of(source), @looks_of(visitor)) == 1
  claim @members[visitor].wearing == (old @copies).size

  // Nobody else changes, not even someone who copied this visitor.
  claim @members.size == (old @members).size
  claim every seat in 0..@members.size {
    if seat != visitor { @members[seat] == (old @members)[seat] }
  }

  // One copy is added to the record, and the earlier ones stay as they were.
  claim @copies.size == (old @copies).size + 1 and @copies[..@copies.size - 1] == old @copies
  claim @copies.last() is some(made)
    and made.visitor == visitor
    and made.source == source
    and made.round == round
    and made.source_looks == (old self).looks_of(source)

  claim @worn_for(visitor) == round
  claim if (old self).has_one_copy_a_round() and round == (old self).worn_for(visitor) + 1 {
    @has_one_copy_a_round()
  }

  Member { looks: source_looks, wearing: parent, .. } = @members[source]
  looks = features.miscopy(source_looks)
  @members[visitor] = Member { is_visitor: true, looks, wearing: @copies.size }
  @copies.push(Likeness { visitor, round, looks, source, source_looks, parent })
}

pub fn Family.take_random_copy(edit self, visitor: Seat, round: Int) {
  @take_copy(visitor, pick(@seats().filter(seat => seat != visitor)), round)
}

fn pick(seats: [Seat]) -> Seat { seats[Random.below(seats.size)] }
