import ./features { Value }
import ./meeting { Inspection }
import ./seating { Seat }

fn said(round: Int, inspector: Seat, target: Seat, feature: Feature, value: Value) -> Report {
  Report { inspection: Inspection { round, inspector, target, feature }, value }
}

test "reports about one player stand together, in the order they were made" {
  reports = [said(1, 0, 2, :hat, 3), said(1, 1, 0, :walk, 1), said(2, 1, 2, :hat, 0)]
  expect draw(["ann", "bob", "cat"], reports, []) == """
    about  round  eyes  hat    flower  greeting  laugh  walk  says
    ann    1      .     .      .       .         .      skip  bob
    cat    1      .     fez    .       .         .      .     ann
           2      .     beret  .       .         .      .     bob
    """
}

fn declared(round: Int, speaker: Seat, word: Str) -> Declaration {
  Declaration { round, speaker, detail: features.detail_named(word) else panic("no such word") }
}

test "all that a player declared in a round is one row, ahead of that round's reports" {
  reports = [said(1, 0, 1, :hat, 3), said(2, 2, 1, :hat, 0), said(2, 0, 1, :walk, 1)]
  declarations = [
    declared(2, 1, "rose"),
    declared(2, 0, "wink"),
    declared(2, 1, "grey"),
    declared(3, 1, "fez"),
  ]
  expect draw(["ann", "bob", "cat"], reports, declarations) == """
    about  round  eyes  hat    flower  greeting  laugh  walk  says
    ann    2      .     .      .       wink      .      .     ann
    bob    1      .     fez    .       .         .      .     ann
           2      grey  .      rose    .         .      .     bob
           2      .     beret  .       .         .      .     cat
           2      .     .      .       .         .      skip  ann
           3      .     fez    .       .         .      .     bob
    """
}
