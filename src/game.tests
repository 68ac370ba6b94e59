fn five_players() -> Game { Game(["ann", "bob", "cat", "dan", "eve"]) }

fn Game.play_turns(edit self) {
  while @proceedings.phase is :inspecting(seat) {
    _ = @inspect(seat, (seat + 1) % @names.size, :hat)
    _ = @report(seat, "fez")
  }
}

test "each visitor copies once in a recess, before it can end" {
  var game = five_players()
  [first, second] = game.secrets.visitors() else panic("five players have two visitors")
  original = game.secrets.originals()[0]
  expect game.imitate(first, original) fails :not_in_recess
  expect game.mark_ready(first) fails :not_in_recess

  game.play_turns()
  expect game.imitate(original, first) fails :not_a_visitor
  expect game.imitate(first, first) fails :yourself
  expect game.mark_ready(first) fails :copy_first
  game.imitate(first, second)
  expect game.imitate(first, original) fails :already_copied
  expect game.dossier(first).role == :visitor([second], second)

  game.imitate(second, original)
  for seat in 0..4 { game.mark_ready(seat) }
  expect game.mark_ready(0) fails :already_ready
  game.mark_ready(4)
  expect game.proceedings.round == 2 and game.proceedings.phase == :inspecting(1)
}

test "an inspection sees a visitor's latest list" {
  var game = five_players()
  game.play_turns()
  for visitor in game.secrets.visitors() { game.imitate(visitor, game.secrets.originals()[0]) }
  for seat in 0..5 { game.mark_ready(seat) }

  target = game.secrets.visitors().first_where(seat => seat != 1) else panic("there are two")
  feature = each(Feature.all)
  expect game.inspect(1, target, feature).value == game.dossier(target).looks.value(feature)
}
