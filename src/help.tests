import clock { FakeRandom }
import ./features

test "the rules warn that a copy of a copy can match the original" {
  with Random = FakeRandom { seed: 1 } {
    original = features.draw_unlike([])
    copies_of_copies = List.filled_by(200, _ => features.miscopy(features.miscopy(original)))
    expect copies_of_copies.has(original)
  }

  expect rules().replace("\n", " ").contains("may change or undo an earlier one")
}

test "the rules teach declaring, tracing and the points" {
  expect rules().contains(each("DECLARE", " TRACE", "UNTRACE", "POINTS"))
}
