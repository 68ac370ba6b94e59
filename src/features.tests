expect Feature.all.size == feature_count
expect Feature.hat.value_of("fez") == 3
expect Feature.hat.value_of("rose") is none

test "a word stands for one value" (feature: Feature, value: Value) {
  expect feature.value_of(feature.word(value)) == value
}

test "a copy has one mistake" (source: Looks) {
  expect source.differences(miscopy(source)).size == 1
}

test "every mistake gets made" {
  source = draw_unlike([])
  var seen = List<Looks>()
  for _ in 0..1000 { seen.push_unique(miscopy(source)) }
  expect seen.size == 6 * 3
}

test "originals don't resemble each other" {
  for _ in 0..100 {
    var lists = List<Looks>()
    for _ in 0..9 { lists.push(draw_unlike(lists)) }
    for at, looks in lists {
      expect lists[..at].all(earlier => earlier.differences(looks).size >= 3)
    }
  }
}

test "each word belongs to just one feature" {
  detail = Detail { feature: each(Feature.all), value: each(0..4) }
  expect detail_named(detail.word()) == detail
}
