import ./party { Party }

test "the table hears an inspection and its report as they were typed" {
  var party = Party.started(5)
  feature = each(Feature.all)
  word = feature.words[each(0..4)]
  expect party.send("ann", "inspect dan {feature.name}")[0] == "ann inspects dan's {feature.name}."
  expect party.send("ann", "report {word}")[0]
    == "ann reports that dan's {feature.name} {feature.verb} {word}."
}
