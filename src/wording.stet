// The sentences that players are sent. Refusals are worded in `refusal`, and the long texts in
// `help`, `board`, `ending` and `tree`. Nothing here can reach a game's secrets, beyond those that
// it's handed.
import ./command { Name }
import ./features { Detail, Feature, Looks, Value }
import ./game { Dossier, Finding, Progress }
import ./meeting { Inspection, Meeting, Report }
import ./refusal { Refusal }
import ./roster { Player }
import ./seating { Headcount, Seat }
import ./speech
import ./tracing { Trace }
import ./transcript { Message }

// Starts each line that the table can't see, and that holds a secret.
const secret_mark = "(secret) "

// A connection.

pub const goodbye = "Goodbye."
pub const server_is_full = "The server is full. Try again later."
pub const shutting_down = "The server is shutting down."
pub const silent_too_long = "You've been silent for too long. Goodbye."
pub const too_far_behind = "You fell too far behind."
pub const seat_was_taken = "Your seat was taken back with its key."

pub fn refused(why: Refusal) -> Text { "! {why.explanation()}" }

// Seats.

pub fn welcome(table_name: Name, players: [Player], name: Name, key: Str) -> Text {
  """
    You are {name}. {roll_call(table_name, players)}
    {secret_mark}If you're cut off during a game, type: rejoin {table_name} {key}
    When all your friends are here, type: start
    """
}

pub fn roll_call(table_name: Name, players: [Player]) -> Text {
  names =
    players.map(player => "{player.name}{if player.presence is :away(_) { " (away)" } else { "" }}")
  "At table {table_name}: {names.join(", ")}."
}

pub fn sits_down(name: Name) -> Text { "{name} sits down." }

pub fn leaves(name: Name) -> Text { "{name} leaves." }

pub fn is_away(name: Name) -> Text { "{name} is away." }

pub fn is_back(name: Name) -> Text { "{name} is back." }

// Talk.

pub fn say(name: Name, message: Str) -> Text {
  speech.marked_lines("<{name}> ", message).join("\n")
}

pub fn whisper(name: Name, message: Str) -> Text {
  speech.marked_lines("{secret_mark}<{name}> ", message).join("\n")
}

pub fn recall(messages: [Message]) -> Text {
  if messages.is_empty() { return "Nothing has been said yet." }
  "The latest talk:\n{messages.flat_map(said => recalled_lines(said)).join("\n")}"
}

fn recalled_lines(said: Message) -> List<Text> {
  secrecy = if said.voice is :whispered { secret_mark } else { "" }
  speech.marked_lines("{secrecy}[round {said.round}] <{said.speaker}> ", said.text)
}

// A game's start, and its moves.

pub fn opening(starter: Name, visitors: Size) -> Text {
  "\n{starter} calls the committee to order. {visitors} of you are visitors."
}

pub fn dossier(names: [Name], known: Dossier) -> Text {
  role: List<Text> = match known.role {
    :original => ["You are an ORIGINAL. Your list will never change."]
    :visitor(fellows, source) => [
      "You are a VISITOR, along with {name_list(names, fellows)}.",
      "You copied {names[source]}, and got one feature wrong.",
    ]
  }

  var lists: List<Text> = ["Your list: {looks(known.looks)}."]
  if known.to_declare is some(worn) {
    lists.push("For declaring, your list in round {worn.round} was: {looks(worn.looks)}.")
  }

  findings = known.findings.map(
    seen => "You saw in round {seen.inspection.round}: {fact(names, seen.inspection, seen.value)}."
  )
  traces =
    known.traces.sorted_by(held => (held.round, held.suspect)).map(held => you_trace(names, held))
  secret(role + lists + findings + traces)
}

pub fn inspects(names: [Name], inspection: Inspection) -> Text {
  "{names[inspection.inspector]} inspects {subject(names, inspection)}."
}

pub fn finding(names: [Name], seen: Finding) -> Text {
  truth = fact(names, seen.inspection, seen.value)
  secret(["You see that {truth}.", time_to_report(seen.inspection.feature)])
}

pub fn report(names: [Name], said: Report) -> Text {
  "{names[said.inspection.inspector]} reports that {fact(names, said.inspection, said.value)}."
}

pub fn declares(speaker: Name, round: Int, details: [Detail]) -> Text {
  in_order = details.sorted_by(each => Int(each.feature))
  "{speaker} declares for round {round}: {in_order.map(each => detail(each)).join(", ")}."
}

pub fn traced(names: [Name], guess: Trace) -> Text { secret([you_trace(names, guess)]) }

pub fn untraced(suspect: Name, round: Int) -> Text {
  secret(["You no longer trace {suspect} in round {round}."])
}

fn you_trace(names: [Name], guess: Trace) -> Text {
  "You trace {names[guess.suspect]} in round {guess.round} to {names[guess.source]}."
}

pub fn copies(names: [Name], visitor: Seat, source: Seat) -> Text {
  secret(["{names[visitor]} copies {names[source]}."])
}

pub fn ballot(names: [Name], named: [Seat]) -> Text {
  secret(["You name {name_list(names, named)}. You can change that until everyone has voted."])
}

pub fn is_ready(name: Name) -> Text { "{name} is ready." }

pub fn votes(name: Name) -> Text { "{name} votes." }

// Stages, prompts and time.

// What the table is told when the meeting has moved on.
pub fn stage(names: [Name], proceedings: Meeting) -> Text? {
  match proceedings.phase {
    :inspecting(seat) => {
      rounds = seating.round_count(proceedings.players)
      heading = "\n== Round {proceedings.round} of {rounds} ==\n"
      "{if proceedings.turns_taken == 0 { heading } else { "" }}It's {names[seat]}'s turn."
    }
    :reporting(_) | :over => none
    :recess => "\n== Recess ==\n{time_to_talk}"
    :voting => "\n== The vote ==\n{time_to_vote(proceedings.players)}"
  }
}

// What a player who has rejoined has yet to type, or else how they voted.
pub fn reminder(names: [Name], proceedings: Meeting, seat: Seat, own: Progress) -> Text? {
  if own.ballot is some(named) { return ballot(names, named) }
  if not proceedings.awaited().has(seat) { return none }
  match proceedings.phase {
    :inspecting(_) => your_turn()
    :reporting(inspection) => secret([time_to_report(inspection.feature)])
    :recess if own.is_due_to_copy => "{time_to_talk}\n{time_to_copy()}"
    :recess => time_to_talk
    :voting => time_to_vote(proceedings.players)
    :over => none
  }
}

pub fn waiting(names: [Name], proceedings: Meeting, time_left: Duration) -> Text {
  action = match proceedings.phase {
    :inspecting(_) => "inspect"
    :reporting(_) => "report"
    :recess => "be ready"
    :voting => "vote"
    :over => panic("a game that's over waits for nobody")
  }

  // The timekeeper may be up to a second late.
  seconds = max(time_left.ms().ceil_div(1000), 0).with_noun("second", "seconds")
  awaited = name_list(names, proceedings.awaited())
  "Round {proceedings.round}: waiting {seconds} more for {awaited} to {action}."
}

pub fn time_up(names: [Name], proceedings: Meeting) -> Text {
  "Time's up for {name_list(names, proceedings.awaited())}."
}

pub fn your_turn() -> Text {
  "Your turn! Type: inspect NAME {Feature.all.map(feature => feature.name).join("|")}"
}

fn time_to_report(feature: Feature) -> Text {
  "Tell the truth, or don't: report {feature.words.join("|")}"
}

const time_to_talk =
  "The lights go down, and the visitors copy again. Talk it over, then type: ready"

pub fn time_to_copy() -> Text { secret(["Choose whom to be next: copy NAME"]) }

fn time_to_vote(players: Headcount) -> Text {
  originals = seating.original_count(players)
  """
    Name the {originals} originals. Type: vote{" NAME".repeat(originals)}
    Originals, trace before you vote: trace NAME ROUND SOURCE
    """
}

// A game's end. `shown` is its reveal.

pub fn game_ends(shown: Str) -> Text { "\n{shown}\nTo play again, type: start" }

// For someone who played, and no longer has a seat.
pub fn game_is_over(shown: Str, table_name: Name, name: Name) -> Text {
  "{shown}\nThat game is over. To sit down again, type: join {table_name} {name}"
}

// Parts of sentences.

fn secret(lines: [Text]) -> Text { lines.map(line => "{secret_mark}{line}").join("\n") }

pub fn name_list(names: [Name], seats: [Seat]) -> Text { seats.map(seat => names[seat]).join(", ") }

pub fn looks(list: Looks) -> Text {
  Feature.all.map(feature => detail(Detail { feature, value: list.value(feature) })).join(", ")
}

pub fn detail(said: Detail) -> Text { "{said.feature.name} {said.word()}" }

fn subject(names: [Name], inspection: Inspection) -> Text {
  "{names[inspection.target]}'s {inspection.feature.name}"
}

pub fn fact(names: [Name], inspection: Inspection, value: Value) -> Text {
  "{subject(names, inspection)} {inspection.feature.verb} {inspection.feature.word(value)}"
}
