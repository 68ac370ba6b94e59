// A helper for tests, which follows a game from outside. It works out what each player is owed by
// its own rules and in its own words, so it mustn't call the code that decides or words those.
import ./command { Name }
import ./features { Feature, Looks, Value }
import ./game { Game }
import ./meeting { Inspection, Meeting }
import ./party { Event, Outcome, Party, names, seat_named }
import ./seating { Seat }

// `mistake` is as the family tree should show it.
pub data Copied { visitor: Name, round: Int, source: Name, mistake: Text }

pub data Referee {
  visitors: List<Seat>,
  lists: List<Looks>,
  sources: Map<Seat, Seat> = Map(),
  findings: List<List<Text>>,
  due_to_copy: List<Seat> = [],
  copied: List<Copied> = [],
  seen: Text = "",  // by the latest inspector
  lies: List<Text> = [],
  ballots: Map<Seat, List<Name>> = Map(),
  worn: List<List<Looks>> = [],  // everyone's list as each round began
  declared: Map<(Int, Seat, Feature), Value> = Map(),
  traces: Map<(Seat, Name, Int), Name> = Map(),  // from a tracer, a name and a round to a source
  talk: List<Text> = [],                         // all of it, with its labels
}

// The secret lines that one event owes to each seat.
pub data Owed { lines: List<List<Text>> }

fn Owed.add(edit self, seats: [Seat], lines: List<Text>) {
  for seat in seats { @lines[seat].append(lines.map(line => "(secret) {line}")) }
}

pub fn Referee.new(dealt: Game) -> Referee {
  seats = seating.seats(dealt.names.size)
  var referee = Referee {
    visitors: seats.filter(seat => dealt.is_visitor(seat)),
    lists: seats.map(seat => dealt.dossier(seat).looks),
    findings: seats.map(_ => List<Text>()),
  }

  for visitor in copy referee.visitors {
    referee.note_copy(dealt, visitor, drawn_source(dealt, visitor))
  }

  referee.worn.push(referee.lists)
  referee
}

// Whom the server chose for a visitor.
pub fn drawn_source(current: Game, visitor: Seat) -> Seat {
  :visitor(_, source) = current.dossier(visitor).role else panic("only a visitor has a source")
  source
}

fn Referee.note_copy(edit self, current: Game, visitor: Seat, source: Seat) {
  list = current.dossier(visitor).looks
  expect source != visitor
  wrong = Feature.all.filter(each => list.value(each) != @lists[source].value(each))
  expect wrong.size == 1
  @lists[visitor] = list
  round = @copied.count(made => made.visitor == names[visitor]) + 1
  mistake = "{wrong[0].name} {@word(source, wrong[0])} -> {@word(visitor, wrong[0])}"
  @copied.push(Copied { visitor: names[visitor], round, source: names[source], mistake })
  @sources[visitor] = source
  @due_to_copy.retain(seat => seat != visitor)
}

fn Referee.word(self, seat: Seat, feature: Feature) -> Text {
  feature.words[@lists[seat].values[Int(feature)]]
}

fn written(list: Looks) -> Text {
  Feature.all.map(each => "{each.name} {each.words[list.values[Int(each)]]}").join(", ")
}

pub fn Referee.briefing(self, seat: Seat, is_recess: Bool) -> List<Text> {
  fellows = @visitors.filter(other => other != seat).map(other => names[other]).join(", ")
  role: List<Text> = if @sources.get(seat) is some(source) {
    [
      "You are a VISITOR, along with {fellows}.",
      "You copied {names[source]}, and got one feature wrong.",
    ]
  } else {
    ["You are an ORIGINAL. Your list will never change."]
  }

  var lines = role + ["Your list: {written(@lists[seat])}."]
  if is_recess and @visitors.has(seat) and not @due_to_copy.has(seat) {
    worn = written(@worn[@worn.size - 1][seat])
    lines.push("For declaring, your list in round {@worn.size} was: {worn}.")
  }

  lines.append(@findings[seat])
  for round in 1..=4 {
    for name in names {
      source = @traces.get((seat, name, round)) else continue
      lines.push("You trace {name} in round {round} to {source}.")
    }
  }

  lines
}

pub fn Referee.recall(self, seat: Seat) -> List<Text> {
  heard = @talk.filter(line => @visitors.has(seat) or not line.starts_with("(secret) "))
  if heard == [] { return ["Nothing has been said yet."] }
  ["The latest talk:"] + heard.last_items(20)
}

// What a player who rejoins is owed after the waiting line.
pub fn Referee.reminder(self, seat: Seat, proceedings: Meeting) -> List<Text> {
  if @ballots.get(seat) is some(named) {
    return ["(secret) You name {named.join(", ")}. You can change that until everyone has voted."]
  }

  if not proceedings.awaited().has(seat) { return [] }
  originals = @lists.size - @visitors.size
  lights = "The lights go down, and the visitors copy again. Talk it over, then type: ready"
  match proceedings.phase {
    :inspecting(_) => ["Your turn! Type: inspect NAME eyes|hat|flower|greeting|laugh|walk"]
    :reporting(Inspection { feature, .. }) => [
      "(secret) Tell the truth, or don't: report {feature.words.join("|")}",
    ]
    :recess if @due_to_copy.has(seat) => [lights, "(secret) Choose whom to be next: copy NAME"]
    :recess => [lights]
    :voting | :over => [
      "Name the {originals} originals. Type: vote{" NAME".repeat(originals)}",
      "Originals, trace before you vote: trace NAME ROUND SOURCE",
    ]
  }
}

// Runs an event, and returns what each seat was sent and which secrets it was owed.
pub fn Referee.oversee(edit self, edit party: Party, event: Event) -> (Outcome, Owed) {
  before = copy party.game().proceedings
  outcome = party.run(event)
  var owed = Owed { lines: @lists.map(_ => List<Text>()) }
  if outcome.refusal is none { @follow(event, before, party, edit owed) }
  (outcome, owed)
}

// Follows an event that wasn't refused. `party` is as the event left it.
fn Referee.follow(edit self, event: Event, before: Meeting, party: Party, edit owed: Owed) {
  var copies = List<(Seat, Seat)>()
  is_recess = not party.is_over() and party.game().proceedings.phase is :recess
  match event {
    :ask(seat, :move(:me)) => owed.add([seat], @briefing(seat, is_recess))
    :rejoin(seat) => {
      owed.add([seat], @briefing(seat, is_recess))
      owed.lines[seat].append(@reminder(seat, before).filter(line => line.starts_with("(secret) ")))
    }
    :ask(seat, :move(:inspect(target, feature))) => {
      @seen = @word(seat_named(target), feature)
      fact = "{target}'s {feature.name} {feature.verb} {@seen}"
      @findings[seat].push("You saw in round {before.round}: {fact}.")
      choices = feature.words.join("|")
      owed.add([seat], ["You see that {fact}.", "Tell the truth, or don't: report {choices}"])
    }
    :ask(seat, :move(:report(word))) if word != @seen => {
      :reporting(Inspection { target, feature, .. }) = before.phase else panic("out of turn")
      said = "{names[target]}'s {feature.name} {feature.verb} {word}"
      @lies.push("  Round {before.round}: {names[seat]} said that {said}, but saw {@seen}.")
    }
    :ask(seat, :move(:declare(details))) => {
      for detail in details {
        expect not @declared.has((before.round, seat, detail.feature))
        @declared[(before.round, seat, detail.feature)] = detail.value
      }
    }
    :ask(seat, :move(:trace(name, round, source))) => {
      expect not @visitors.has(seat) and 1 <= round <= before.round
      expect name != names[seat] and name != source
      @traces[(seat, name, round)] = source
      owed.add([seat], ["You trace {name} in round {round} to {source}."])
    }
    :ask(seat, :move(:untrace(name, round))) => {
      expect @traces.swap_remove((seat, name, round)) is not none
      owed.add([seat], ["You no longer trace {name} in round {round}."])
    }
    :ask(seat, :move(:recall)) =>
      owed.lines[seat] = @recall(seat).filter(line => line.starts_with("(secret) "))
    :ask(seat, :say(message)) => @talk.push("[round {before.round}] <{names[seat]}> {message}")
    :ask(seat, :move(:whisper(message))) => {
      expect @visitors.has(seat)
      @talk.push("(secret) [round {before.round}] <{names[seat]}> {message}")
      owed.add(@visitors, ["<{names[seat]}> {message}"])
    }
    :ask(seat, :move(:vote(named))) => {
      @ballots[seat] = named
      ballot = named.join(", ")
      owed.add([seat], ["You name {ballot}. You can change that until everyone has voted."])
    }
    :ask(seat, :move(:copy(source))) => {
      expect @due_to_copy.has(seat)
      copies = [(seat, seat_named(source))]
    }
    :wait(_) if not is_recess =>
      copies = @due_to_copy.map(late => (late, drawn_source(party.game(), late)))
    else => {}
  }

  for (visitor, source) in copies {
    @note_copy(party.game(), visitor, source)
    owed.add(@visitors, ["{names[visitor]} copies {names[source]}."])
    owed.add([visitor], @briefing(visitor, is_recess))
  }

  if not is_recess {
    expect @due_to_copy == []
    if before.phase is :recess { @worn.push(@lists) }
  } else if before.phase is not :recess {
    @due_to_copy = @visitors
    owed.add(@visitors, ["Choose whom to be next: copy NAME"])
  }
}

pub fn Referee.votes(self, seat: Seat) -> Int {
  @ballots.count((_, named) => named.has(names[seat]))
}

// One player's row in the tally, with single spaces.
pub fn Referee.row(self, seat: Seat) -> Text {
  role = if @visitors.has(seat) { "a VISITOR" } else { "an original" }
  named = if @ballots.get(seat) is some(ballot) { ballot.join(", ") } else { "nobody" }
  "{names[seat]} {role} {@votes(seat)} {named}"
}

pub fn Referee.false_declarations(self) -> List<Text> {
  var lines = List<Text>()
  for at, lists in @worn {
    for seat, list in lists {
      wrong = Feature.all.filter_map(feature => {
        said = feature.word(try @declared.get((at + 1, seat, feature)))
        truth = feature.word(list.value(feature))
        if said == truth { none } else { "{feature.name} {said} (really {truth})" }
      })

      if wrong.is_empty() { continue }
      lines.push("  Round {at + 1}: {names[seat]} declared {wrong.join(", ")}.")
    }
  }

  lines
}

fn Referee.tracers(self, made: Copied) -> List<Name> {
  names.filter(name => @traces.get((seat_named(name), made.visitor, made.round)) == made.source)
}

// A copy's line in the family tree, without its indent.
pub fn Referee.branch(self, made: Copied) -> Text {
  line = "{made.visitor} in round {made.round}: {made.mistake}"
  if @tracers(made) == [] { line } else { "{line} (traced by {@tracers(made).join(", ")})" }
}

// One player's points, and their line in the reveal.
pub fn Referee.score(self, seat: Seat, has_won: Bool) -> (Int, Text) {
  name = names[seat]
  untraced = @copied.count(made => made.visitor == name and @tracers(made) == [])
  right = @copied.count(made => @tracers(made).has(name))
  wrong = @traces.count((key, _) => key.0 == seat) - right
  total = 3 * untraced + 2 * right - wrong + if has_won { 5 } else { 0 }
  merit = if @visitors.has(seat) { "{untraced} untraced" } else { "{right} right, {wrong} wrong" }
  (total, "  {name}: {total} ({if has_won { "won" } else { "lost" }}, {merit})")
}
