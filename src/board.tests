import ./features { Value }
import ./meeting { Inspection }
import ./seating { Seat }

fn said(round: Int, inspector: Seat, target: Seat, feature: Feature, value: Value) -> Report {
  Report { inspection: Inspection { round, inspector, target, feature }, value }
}

test "reports about one player stand together, in the order they were made" {
  reports = [said(1, 0, 2, :hat, 3), said(1, 1, 0, :walk, 1), said(2, 1, 2, :hat, 0)]
  expect draw(["ann", "bob", "cat"], reports) == """
    about  round  eyes  hat    flower  greeting  laugh  walk  says
    ann    1      .     .      .       .         .      skip  bob
    cat    1      .     fez    .       .         .      .     ann
           2      .     beret  .       .         .      .     bob
    """
}
