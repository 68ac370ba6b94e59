fn five_players() -> Game { Game(["ann", "bob", "cat", "dan", "eve"]) }

fn Game.play_turns(edit self) {
  while @proceedings.phase is :inspecting(seat) {
    _ = @inspect(seat, (seat + 1) % @names.size, :hat)
    _ = @report(seat, "fez")
  }
}

fn Game.play_recess(edit self) {
  for visitor in @secrets.visitors() { @take_copy(visitor, (visitor + 1) % @names.size) }
  for seat in 0..@names.size { @mark_ready(seat) }
}

fn Game.play_until_vote(edit self) {
  @play_turns()
  while @proceedings.phase is :recess {
    @play_recess()
    @play_turns()
  }
}

test "each visitor copies once in a recess, before it can end" {
  var game = five_players()
  [first, second] = game.secrets.visitors() else panic("five players have two visitors")
  original = game.secrets.originals()[0]
  expect game.take_copy(first, original) fails :not_in_recess
  expect game.mark_ready(first) fails :not_in_recess

  game.play_turns()
  expect game.take_copy(original, first) fails :not_a_visitor
  expect game.take_copy(first, first) fails :yourself
  expect game.mark_ready(first) fails :copy_first
  game.take_copy(first, second)
  expect game.take_copy(first, original) fails :already_copied
  expect game.dossier(first).role == :visitor([second], second)

  game.take_copy(second, original)
  for seat in 0..4 { game.mark_ready(seat) }
  expect game.mark_ready(0) fails :already_ready
  game.mark_ready(4)
  expect game.proceedings.round == 2 and game.proceedings.phase == :inspecting(1)
}

test "an inspection sees a visitor's latest list" {
  var game = five_players()
  game.play_turns()
  game.play_recess()

  target = game.secrets.visitors().first_where(seat => seat != 1) else panic("there are two")
  feature = each(Feature.all)
  expect game.inspect(1, target, feature).value == game.dossier(target).looks.value(feature)
}

test "a ballot names three different players, and the latest one counts" {
  var game = five_players()
  expect game.cast(0, [0, 1, 2]) fails :not_voting
  game.play_until_vote()
  expect game.proceedings.round == 4
  expect game.cast(0, [0, 1]) fails :bad_ballot(3)
  expect game.cast(0, [0, 1, 1]) fails :bad_ballot(3)
  expect game.cast(0, [0, 1, 2, 2]) fails :bad_ballot(3)

  for _ in 0..5 { game.cast(0, [0, 1, 2]) }
  for seat in 0..4 { game.cast(seat, [2, 3, 4]) }
  expect game.reveal_all() is none
  game.cast(4, [2, 3, 4])
  expect game.reveal_all() is some(revealed)
    and revealed.voters.all(voter => voter.ballot == [2, 3, 4])
  expect game.cast(0, [0, 1, 2]) fails :not_voting
}

test "the reveal lists the reports that were false when they were made" {
  var game = five_players()
  truth = game.inspect(0, 1, :hat).value
  lie = game.report(0, Feature.hat.word((truth + 1) % 4))
  while game.proceedings.phase is not :voting {
    if game.proceedings.phase is :inspecting(seat) {
      seen = game.inspect(seat, (seat + 1) % 5, :hat)
      _ = game.report(seat, Feature.hat.word(seen.value))
    } else {
      game.play_recess()
    }
  }

  for seat in 0..5 { game.cast(seat, [0, 1, 2]) }
  expect game.reveal_all()?.lies == [Lie { said: lie, truth }]
}

test "a game in which nobody acts still ends, and the visitors still copy" {
  var game = five_players()
  for _ in 0..(4 * 5 + 3 + 1) {
    expect game.reveal_all() is none
    _ = game.time_up()
  }

  expect game.reveal_all() is some(revealed) and revealed.secrets.copies.size == 2 * 4
}

test "only a visitor who is late has a source chosen for them" {
  var game = five_players()
  [first, second] = game.secrets.visitors() else panic("five players have two visitors")
  game.play_turns()
  game.take_copy(first, second)
  taken = game.dossier(first)
  expect game.time_up() == [second]
  expect game.dossier(first) == Dossier { ..taken, to_declare: none }
}
