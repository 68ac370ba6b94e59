// Plays the turns that are left in this round, and the recess after it. Returns who took the
// turns.
fn Meeting.play_round(edit self) -> List<Seat> {
  var order = List<Seat>()
  while @phase is :inspecting(seat) {
    _ = @inspect(seat, (seat + 1) % @players, :hat)
    _ = @report(seat, "fez")
    order.push(seat)
  }

  if @phase is :recess {
    for seat in 0..@players { @mark_ready(seat) }
  }

  order
}

test "everyone has one turn in each round, and the first turn moves on" {
  var meeting = Meeting(7)
  expect meeting.play_round() == [0, 1, 2, 3, 4, 5, 6]
  expect meeting.play_round() == [1, 2, 3, 4, 5, 6, 0]
  expect meeting.play_round() == [2, 3, 4, 5, 6, 0, 1]
  expect meeting.phase == :voting
  expect meeting.reports.size == 21
}

test "five or six players get four rounds, and more get three" {
  players = each(5..=9)
  var meeting = Meeting(players)
  while meeting.phase is not :voting { _ = meeting.play_round() }
  expect meeting.round == [4, 4, 3, 3, 3][players - 5]
}

test "a turn is one inspection of someone else, and then one report" {
  var meeting = Meeting(5)
  expect meeting.inspect(1, 0, :hat) fails :not_your_turn
  expect meeting.inspect(0, 0, :hat) fails :yourself
  expect meeting.report(0, "fez") fails :inspect_first

  inspection = meeting.inspect(0, 3, :hat)
  expect meeting.inspect(0, 2, :eyes) fails :report_first
  expect meeting.report(3, "fez") fails :not_your_turn
  expect meeting.report(0, "rose") fails :no_such_value(:hat)
  expect meeting.report(0, "fez") == Report { inspection, value: 3 }
  expect meeting.report(0, "beret") fails :not_your_turn
}
