test "a deal gives each visitor a copy of an original" {
  players = each(5..=9)
  family = deal(players)
  expect family.members.size == players
  expect family.visitors().size == [2, 2, 2, 3, 3][players - 5]
  expect family.copies.map(made => made.visitor) == family.visitors()
  for made in family.copies {
    expect not family.is_visitor(made.source)
    expect family.looks_of(made.source).differences(family.looks_of(made.visitor))
      == [made.mistake()]
  }
}

test "the originals of a deal differ in at least three features" {
  players = each(5..=9)
  for _ in 0..200 {
    family = deal(players)
    lists = family.originals().map(seat => family.looks_of(seat).values)
    for at, list in lists {
      for earlier in lists[..at] {
        expect Feature.all.count(each => list[Int(each)] != earlier[Int(each)]) >= 3
      }
    }
  }
}

test "every seat is dealt a visitor about as often" {
  var counts = [0; 5]
  for _ in 0..1000 {
    for seat in deal(5).visitors() { counts[seat] += 1 }
  }

  expect counts.all(count => 300 < count < 500)
}

// A source that could be predicted would tell the table most of a visitor's list.
test "a first copy is of any original, and a late one of anyone else" {
  var firsts = [0; 3], lates = [0; 4]
  for _ in 0..1200 {
    var family = deal(5)
    Likeness { visitor, source, .. } = family.copies[0]
    firsts[family.originals().count(seat => seat < source)] += 1
    family.take_random_copy(visitor, 2)
    lates[(family.copies[2].source - visitor - 1).floor_mod(5)] += 1
  }

  expect firsts.all(count => 300 < count < 500)
  expect lates.all(count => 225 < count < 375)
}

test "a copy of a visitor stays as it is when that visitor changes" {
  var family = deal(5)
  [first, second] = family.visitors() else panic("five players have two visitors")
  copied = family.looks_of(first)
  family.take_copy(second, first, 2)
  taken = family.looks_of(second)

  family.take_copy(first, second, 2)
  expect family.looks_of(second) == taken
  expect family.copies[2].source_looks == copied
  expect family.copies.map(made => made.parent) == [none, none, 0, 2]
}
