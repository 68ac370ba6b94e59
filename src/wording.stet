// Puts a game into words. Nothing here can reach a game's secrets, beyond those that it's handed.
import ./command { Name }
import ./features { Feature, Looks }
import ./game { Dossier }
import ./seating { Seat }

pub fn name_list(names: [Name], seats: [Seat]) -> Text { seats.map(seat => names[seat]).join(", ") }

pub fn looks(list: Looks) -> Text {
  Feature.all.map(feature => "{feature.name} {feature.word(list.value(feature))}").join(", ")
}

// Marks each line as one that the table can't see.
pub fn secret(lines: [Text]) -> Text { lines.map(line => "(secret) {line}").join("\n") }

pub fn opening(starter: Name, visitors: Size) -> Text {
  "\n{starter} calls the committee to order. {visitors} of you are visitors."
}

pub fn dossier(names: [Name], known: Dossier) -> Text {
  role: List<Text> = match known.role {
    :original => ["You are an ORIGINAL. Your list will never change."]
    :visitor(fellows, source) => [
      "You are a VISITOR, along with {name_list(names, fellows)}.",
      "You copied {names[source]}, and got one feature wrong.",
    ]
  }

  secret(role + ["Your list: {looks(known.looks)}."])
}
