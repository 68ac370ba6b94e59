import clock { FakeRandom }
import ./command { Move }
import ./features { Detail, Feature, Looks, Value }
import ./meeting { Inspection, Meeting, Phase, Stage }
import ./party { Event, Outcome, Party, names, seat_named, section }
import ./random_game { Plan, RandomGame, pick }
import ./referee { Referee, drawn_source }
import ./scripted_game { AnySeat, Choices, play_stage }
import ./seating { Headcount }

// These two let other tests look inside a room.
pub fn game_in(room: Room) -> read Game? { (try room.live_game).current }

pub fn key_of(room: Room, seat: Seat) -> Text { room.players[seat].key }

type Step = act(AnySeat, Move) | advance(Choices) | run_out_of_time

test "whatever players try, originals keep their lists and the game can end" (steps: List<Step>) {
  set_time_limit(120s)
  var party = Party.started(5)
  dealt = List.filled_by(5, seat => party.game().dossier(seat))
  for step in steps {
    match step {
      :act(seat, move) => _ = party.run(:ask(seat, :move(move)))
      :advance(choices) => _ = play_stage(edit party, choices)
      :run_out_of_time => _ = party.run_out_of_time()
    }

    if party.is_over() { return }
    for seat, known in dealt {
      expect (known.role is :original) == not party.game().is_visitor(seat)
      if known.role is :original { expect party.game().dossier(seat).looks == known.looks }
    }
  }

  for _ in 0..24 { _ = party.run_out_of_time() }
  expect party.is_over()
}

test "the table hears an inspection and its report as they were typed" {
  var party = Party.started(5)
  feature = each(Feature.all)
  word = feature.words[each(0..4)]
  expect party.send("ann", "inspect dan {feature.name}")[0] == "ann inspects dan's {feature.name}."
  expect party.send("ann", "report {word}")[0]
    == "ann reports that dan's {feature.name} {feature.verb} {word}."
}

test "a player who is away at the end gives up their seat" {
  var party = Party.started(5)
  _ = party.run(:leave(1))
  for _ in 0..24 { _ = party.run_out_of_time() }
  expect party.send("ann", "who") == ["At table den: ann, cat, dan, eve."]
}

test "whenever a player rejoins, they're told what they have to type, or how they voted" (
  plan: Plan,
) with Random = FakeRandom { seed: plan.seed } {
  var sample = RandomGame(plan)
  var referee = Referee(sample.party.game()), rng = plan.spare_rng()
  sample.play((party, event) => {
    seat = rng.below(plan.players)
    var trial = copy party
    for each, lines in trial.run(:rejoin(seat)).lines {
      if each == seat {
        at = lines.find_where(line => line.contains(": waiting ")) else panic("no waiting line")
        expect lines[at + 1..] == referee.reminder(seat, party.game().proceedings)
      } else {
        expect lines == if party.is_here(each) { ["{names[seat]} is back."] } else { [] }
      }
    }

    _ = referee.oversee(edit party, event)
  })
}

test "whenever a player recalls, they alone get the latest talk, and nothing changes" (plan: Plan)
    with Random = FakeRandom { seed: plan.seed } {
  var sample = RandomGame(plan)
  var referee = Referee(sample.party.game()), rng = plan.spare_rng()
  sample.play((party, picked) => {
    before = copy party.room
    seat = rng.below(plan.players)
    var event = picked
    if party.is_here(seat) {
      for each, lines in party.run(:ask(seat, :move(:recall))).lines {
        expect lines == if each == seat { referee.recall(seat) } else { [] }
      }

      expect party.room == before

      // This table talks a lot, so that most of its talk is too old to recall.
      text = "{referee.talk.size}"
      chatter: List<Request> = [:say(text), :move(:whisper(text))]
      if rng.chance(0.3) { event = :ask(seat, pick(edit rng, chatter)) }
    }

    _ = referee.oversee(edit party, event)
  })
}

test "the reveal shows every copy, lie and ballot as it was made, and the points that were earned" (
  plan: Plan,
) with Random = FakeRandom { seed: plan.seed } {
  var sample = RandomGame(plan)
  var outcome = sample.opening
  var referee = Referee(sample.party.game())
  sample.play((party, event) => { outcome = referee.oversee(edit party, event).0 })

  seats = seating.seats(plan.players)
  visitors = referee.visitors.map(seat => names[seat]).join(", ")
  has_committee_won = seats.all(seat => {
    referee.visitors.has(seat)
      or referee.visitors.all(visitor => referee.votes(seat) > referee.votes(visitor))
  })

  for seat in seats.filter(seat => sample.party.is_here(seat)) {
    lines = outcome.lines[seat]
    expect lines.filter_map(line => line.cut_text("- ").1.map(rest => copy rest)).sorted()
      == referee.copied.map(made => referee.branch(made)).sorted()
    expect lines.filter(line => line.starts_with("  Round "))
      == referee.lies + referee.false_declarations()
    expect lines.has("The false declarations:") == (referee.false_declarations() != [])
    expect lines.has("Every report was true.") == referee.lies.is_empty()

    rows = lines.map(line => line.words().list().join(" "))
    top = rows.find("player was votes named") else panic("no tally")
    expect rows[top + 1..top + 1 + plan.players] == seats.map(each => referee.row(each))
    expect lines.any(line => line.starts_with("THE COMMITTEE WINS")) == has_committee_won
    expect lines.any(line => line.starts_with("THE VISITORS WIN")) != has_committee_won
    expect lines.any(line => line.starts_with("THE ") and line.contains("({visitors})"))

    scores = seats.map(each => referee.score(each, has_committee_won != referee.visitors.has(each)))
    expect section(lines, "The points:") == scores.sorted_by(each => -each.0).map(each => each.1)
  }
}

// The words of the list that `me` gives for declaring, or else of the player's only list.
fn words_to_declare(lines: [Text]) -> List<Text> {
  shown = lines.filter_map(line => line.cut_text(" was: ").1 else line.cut_text("Your list: ").1)
  list = shown.last() else panic("no list")
  list.trim_suffix(".")
    .split_text(", ")
    .map(detail => copy (detail.cut(' ').1 else panic("no word")))
}

// This knows nothing of which list a declaration is about.
test "a player who declares what they're shown is never called a liar" (plan: Plan)
    with Random = FakeRandom { seed: plan.seed } {
  var sample = RandomGame(plan)
  var outcome = sample.opening, rng = plan.spare_rng()
  sample.play((party, event) => {
    if event is :ask(seat, :move(:declare(_))) {
      name = names[seat]
      word = pick(edit rng, words_to_declare(party.send(name, "me")))
      _ = party.type_line(name, "declare {word}")
    } else {
      outcome = party.run(event)
    }
  })

  expect outcome.lines.any(lines => lines.has("The points:"))
  expect not outcome.lines.any(lines => lines.has("The false declarations:"))
}

// The next tests play one known deal, by typing lines.

// Makes the next copy go wrong by turning the word `was` into `became`.
fn rig_mistake(was: Str, became: Str) {
  [from, to] = [was, became].filter_map(word => features.detail_named(word)) else panic("no word")
  Random.below.answer_next(Int(from.feature))
  Random.below.answer_next((to.value - from.value - 1).floor_mod(4))
}

// Starts a game in which cat is a copy of bob, and eve of ann.
fn Party.start_known_deal(edit self) {
  lists = [
    "amber bowler tulip bow wheeze shuffle",
    "green bonnet rose curtsy giggle skip",
    "grey bowler thistle salute snort strut",
    "grey beret daisy wink cackle waddle",
    "violet fez tulip wink wheeze waddle",
  ]
  for word in lists.join(" ").words() {
    Random.below.answer_next(features.detail_named(word)?.value else panic("no such word"))
  }

  for visitor in [2, 4] { Random.below.answer_next(visitor) }
  Random.below.answer_next(1)
  rig_mistake("skip", "strut")
  Random.below.answer_next(0)
  rig_mistake("amber", "violet")
  _ = @send("ann", "start")
}

fn known_deal() -> Party {
  var party = Party(5)
  party.start_known_deal()
  party
}

fn refused(refusal: Refusal) -> Outcome { Outcome { lines: List.filled(5, List<Text>()), refusal } }

fn all_hear(line: Text) -> Outcome { Outcome { lines: List.filled_by(5, _ => [line]) } }

// The rows under the board's heading, with single spaces.
fn Party.board(edit self) -> List<Text> {
  @send("dan", "board")[1..].map(line => line.words().list().join(" "))
}

// Lets time run out until the game is at this stage.
fn Party.skip_to(edit self, round: Int, phase: Phase) {
  while @game().proceedings.stage() != (Stage { round, phase }) { _ = @run(:wait(10m)) }
}

test "a declaration is heard by all and goes on the board, and takes no turn or time" {
  var party = known_deal()
  for line in ["inspect bob hat", "report fez"] { _ = party.send("ann", line) }
  _ = party.run(:wait(20s))
  expect party.type_line("ann", "DECLARE Fez amber")
    == all_hear("ann declares for round 1: eyes amber, hat fez.")
  expect party.send("cat", "who").last() == "Round 1: waiting 100 seconds more for bob to inspect."

  for line in ["inspect ann hat", "report bowler"] { _ = party.send("bob", line) }
  _ = party.send("ann", "declare shuffle")
  expect party.board()
    == ["ann 1 amber fez . . . shuffle ann", "1 . bowler . . . . bob", "bob 1 . fez . . . . ann"]
}

test "each feature is declared once a round, and a bad line is refused whole" {
  var party = known_deal()
  _ = party.send("ann", "declare fez")
  expect party.board() == ["ann 1 . fez . . . . ann"]
  expect party.type_line("ann", "declare") == refused(:usage("declare WORD ..."))
  expect party.type_line("ann", "declare amber green") == refused(:feature_repeated(:eyes))
  expect party.type_line("ann", "declare rose rose") == refused(:feature_repeated(:flower))
  expect party.type_line("ann", "declare rose banana") == refused(:no_such_word("banana"))
  expect party.type_line("ann", "declare fez") == refused(:already_declared(:hat))
  expect party.type_line("ann", "declare rose bowler") == refused(:already_declared(:hat))
  expect party.board() == ["ann 1 . fez . . . . ann"]

  _ = party.send("ann", "declare rose")
  party.skip_to(1, :recess)
  expect party.type_line("ann", "declare bowler") == refused(:already_declared(:hat))
  party.skip_to(2, :inspecting(1))
  _ = party.send("ann", "declare bowler")
  expect party.board() == ["ann 1 . fez rose . . . ann", "2 . bowler . . . . ann"]
}

// Lets time run out until the game ends, and returns what ann is then told.
fn Party.skip_to_end(edit self) -> List<Text> {
  @skip_to(4, :voting)
  @run(:wait(10m)).lines[0]
}

test "a declaration is judged by the list that was worn in its round" {
  var party = known_deal()
  _ = party.send("ann", "declare fez amber skip")
  party.skip_to(1, :recess)
  rig_mistake("wink", "bow")
  _ = party.send("eve", "copy dan")
  expect party.type_line("eve", "declare violet bowler")
    == all_hear("eve declares for round 1: eyes violet, hat bowler.")
  party.skip_to(2, :inspecting(1))
  _ = party.send("eve", "declare violet")

  expect section(party.skip_to_end(), "The false declarations:") == [
    "  Round 1: ann declared hat fez (really bowler), walk skip (really shuffle).",
    "  Round 2: eve declared eyes violet (really grey).",
  ]
}

// The line after a player's own list, if there is one.
fn after_list(lines: [Text]) -> Text? {
  at = lines.find_where(line => line.starts_with("(secret) Your list: ")) else panic("no list")
  lines.get(at + 1)
}

test "a visitor who has copied is shown the list to declare, until the next round" {
  var party = known_deal()
  party.skip_to(1, :inspecting(4))
  for line in ["inspect bob hat", "report bonnet"] { _ = party.send("eve", line) }
  finding = "(secret) You saw in round 1: bob's hat is a bonnet."
  expect after_list(party.send("eve", "me")) == finding

  first = "eyes violet, hat bowler, flower tulip, greeting bow, laugh wheeze, walk shuffle"
  for_declaring = "(secret) For declaring, your list in round 1 was: {first}."
  rig_mistake("wink", "bow")
  copied = party.type_line("eve", "copy dan")
  second = "eyes grey, hat beret, flower daisy, greeting bow, laugh cackle, walk waddle"
  expect copied.lines[4].last_items(3) == ["(secret) Your list: {second}.", for_declaring, finding]
  expect copied.lines[..4] == [[], [], ["(secret) eve copies dan."], []]

  expect after_list(party.send("eve", "me")) == for_declaring
  _ = party.send("eve", "ready")
  expect after_list(party.send("eve", "me")) == for_declaring
  expect after_list(party.run(:rejoin(4)).lines[4]) == for_declaring
  _ = party.send("eve", "declare violet bowler tulip bow wheeze shuffle")

  // cat's copy is made on a time-out.
  expect not party.run(:wait(4m)).lines[2].any(line => line.contains("For declaring"))
  expect after_list(party.send("eve", "me")) == finding

  party.skip_to(2, :recess)
  expect after_list(party.send("eve", "copy ann"))
    == "(secret) For declaring, your list in round 2 was: {second}."
  expect not party.skip_to_end().has("The false declarations:")
}

fn only_ann_hears(line: Text) -> Outcome { Outcome { lines: [[line], [], [], [], []] } }

test "an original holds one trace for each player and round, and nobody else hears of it" {
  var party = known_deal()
  party.skip_to(1, :recess)
  for name in ["cat", "eve"] { _ = party.send(name, "copy dan") }

  of_dan = "(secret) You trace dan in round 1 to eve."
  of_eve = "(secret) You trace eve in round 1 to ann."
  expect party.type_line("ann", "trace eve 1 bob")
    == only_ann_hears("(secret) You trace eve in round 1 to bob.")
  expect party.type_line("ann", "trace dan 1 eve") == only_ann_hears(of_dan)
  expect party.type_line("ann", "trace eve 1 ann") == only_ann_hears(of_eve)

  expect party.type_line("ann", "trace eve 2 bob") == refused(:round_not_begun(1))
  expect party.type_line("ann", "trace eve 0 bob") == refused(:round_not_begun(1))
  expect party.type_line("ann", "trace eve one bob") == refused(:bad_round)
  expect party.type_line("ann", "trace ann 1 bob") == refused(:own_list)
  expect party.type_line("ann", "trace eve 1 eve") == refused(:own_source)
  expect party.type_line("ann", "trace zed 1 bob") == refused(:stranger_in_trace("zed"))
  expect party.type_line("ann", "untrace cat 1") == refused(:no_such_trace)
  expect party.send("ann", "me")[2..] == [of_dan, of_eve]

  expect party.type_line("ann", "untrace dan 1")
    == only_ann_hears("(secret) You no longer trace dan in round 1.")
  expect party.run(:rejoin(0)).lines[0].filter(line => line.contains("You trace")) == [of_eve]
}

test "a visitor can't trace or untrace, whatever they name" {
  var party = known_deal()
  line = each("trace eve 1 ann", "trace zed 9 zed", "untrace eve 1", "untrace zed 0")
  expect party.type_line("cat", line) == refused(:not_an_original)
  expect Refusal.not_an_original.explanation() == "Only originals can do that. Nobody saw you try."
}

test "the prompt to vote is followed by one to trace, whoever gets it" {
  var party = known_deal()
  prompt: List<Text> = [
    "Name the 3 originals. Type: vote NAME NAME NAME",
    "Originals, trace before you vote: trace NAME ROUND SOURCE",
  ]
  party.skip_to(4, :inspecting(2))
  for lines in party.run(:wait(2m)).lines { expect lines.last_items(2) == prompt }
  expect party.run(:rejoin(2)).lines[2].last_items(2) == prompt
}

// Plays the known deal up to the vote, with these copies and traces.
fn traced_game() -> Party {
  var party = known_deal()
  for at, (cats, eves) in [("eve", "dan"), ("ann", "ann"), ("dan", "bob")] {
    party.skip_to(at + 1, :recess)
    _ = party.send("cat", "copy {cats}")
    _ = party.send("eve", "copy {eves}")
  }

  party.skip_to(4, :voting)
  for guess in ["eve 1 ann", "cat 2 eve", "dan 3 bob"] { _ = party.send("ann", "trace {guess}") }
  _ = party.send("bob", "trace cat 2 ann")
  for guess in ["eve 1 ann", "eve 4 bob"] { _ = party.send("dan", "trace {guess}") }
  party
}

// Everyone who has yet to vote names the originals. Returns what the last of them is told.
fn Party.vote_rightly(edit self) -> List<Text> {
  var told = List<Text>()
  for seat in @game().proceedings.awaited() { told = @send(names[seat], "vote ann bob dan") }
  told
}

// Each marked line of the family tree, without its indent or its mistake.
fn marks(lines: [Text]) -> List<Text> {
  lines.filter_map(line => {
    tracers = try line.cut_text(" (traced by ").1
    "{(try line.cut_text("- ").1).cut(':').0} (traced by {tracers}"
  })
}

test "right traces are marked in the tree, and everyone gets their points" {
  var party = traced_game()
  shown = party.vote_rightly()
  expect shown.has("  |- eve in round 1: eyes amber -> violet (traced by ann, dan)")
  expect marks(shown) == [
    "eve in round 1 (traced by ann, dan)",
    "cat in round 2 (traced by ann)",
    "eve in round 4 (traced by dan)",
  ]
  expect section(shown, "The points:") == [
    "  cat: 9 (lost, 3 untraced)",
    "  dan: 9 (won, 2 right, 0 wrong)",
    "  ann: 8 (won, 2 right, 1 wrong)",
    "  eve: 6 (lost, 2 untraced)",
    "  bob: 4 (won, 0 right, 1 wrong)",
  ]
}

test "traces count even if their owner is away and nobody votes" {
  var party = traced_game()
  _ = party.run(:leave(3))
  shown = party.skip_to_end()
  expect section(shown, "The points:") == [
    "  cat: 14 (won, 3 untraced)",
    "  eve: 11 (won, 2 untraced)",
    "  dan: 4 (lost, 2 right, 0 wrong)",
    "  ann: 3 (lost, 2 right, 1 wrong)",
    "  bob: -1 (lost, 0 right, 1 wrong)",
  ]
  expect party.room.recap(party.keys[3], party.now)?.text == shown[2..shown.size - 1].join("\n")
}

test "a trace counts after its owner has voted, and for a copy that a time-out made" {
  var party = known_deal()
  party.skip_to(4, :voting)
  late_source = names[drawn_source(party.game(), 2)]
  for line in ["vote ann bob dan", "trace eve 1 ann", "trace cat 4 {late_source}"] {
    _ = party.send("ann", line)
  }

  expect party.vote_rightly().has("  ann: 9 (won, 2 right, 0 wrong)")
}

test "the reveal's sections come in order" {
  var party = traced_game()
  _ = party.send("ann", "declare fez")
  shown = party.vote_rightly().join("\n")
  sections = shown.split_text("\n\n").list()[1..]
  openings = [
    "== The lights",
    "Every report",
    "The false declarations",
    "player",
    "The points",
    "THE ",
  ]
  expect sections.size == openings.size
  for at, opening in openings { expect sections[at].starts_with(opening) }
}

test "a new game has no declarations, traces or points from the last" {
  var party = traced_game()
  _ = party.send("ann", "declare fez")
  _ = party.vote_rightly()

  party.start_known_deal()
  expect party.send("ann", "board") == ["Nothing has been reported yet."]
  for name in names[..5] {
    expect not party.send(name, "me").any(line => line.contains("trace"))
  }

  party.skip_to(4, :voting)
  shown = party.vote_rightly()
  expect marks(shown) == [] and not shown.has("The false declarations:")
  expect section(shown, "The points:") == [
    "  cat: 12 (lost, 4 untraced)",
    "  eve: 12 (lost, 4 untraced)",
    "  ann: 5 (won, 0 right, 0 wrong)",
    "  bob: 5 (won, 0 right, 0 wrong)",
    "  dan: 5 (won, 0 right, 0 wrong)",
  ]
}

// Only the named player is answered, with these lines under the heading.
fn recalled_by(name: Name, lines: List<Text>) -> Outcome {
  Outcome {
    lines: names[..5].map(each => if each == name { ["The latest talk:"] + lines } else { [] }),
  }
}

test "a recall repeats the talk to its sender alone, and changes nothing" {
  var party = known_deal()
  _ = party.send("ann", "say hello all")
  _ = party.send("bob", "say I don't trust Eve")
  _ = party.run(:wait(20s))

  before = copy party.room
  for name in ["dan", "ann", "dan"] {
    expect party.type_line(name, "RECALL")
      == recalled_by(name, ["[round 1] <ann> hello all", "[round 1] <bob> I don't trust Eve"])
  }

  expect party.room == before
  expect party.send("cat", "who").last() == "Round 1: waiting 100 seconds more for ann to inspect."
}

test "talk is recalled with the latest round to have begun when it was said" {
  var party = known_deal()
  stages: List<(Int, Phase, Text)> = [
    (1, :inspecting(0), "one"),
    (1, :recess, "two"),
    (2, :inspecting(1), "three"),
    (4, :voting, "four"),
  ]
  for (round, phase, word) in stages {
    party.skip_to(round, phase)
    expect party.type_line("bob", "say {word}") == all_hear("<bob> {word}")
  }

  _ = party.send("ann", "vote ann bob dan")
  expect party.send("ann", "recall") == [
    "The latest talk:",
    "[round 1] <bob> one",
    "[round 1] <bob> two",
    "[round 2] <bob> three",
    "[round 4] <bob> four",
  ]
}

test "only the last twenty messages are recalled" {
  var party = known_deal()
  for at in 0..23 { _ = party.send(names[at % 2], "say {at + 1}") }
  lines = party.send("dan", "recall")[1..]
  expect lines.size == 20 and lines[0] == "[round 1] <bob> 4" and lines[19] == "[round 1] <ann> 23"
}

test "a long message is recalled with a label on each line, and counts as one" {
  var party = known_deal()
  for _ in 0..21 { expect party.send("ann", "say {"a".repeat(73)}").size == 1 }
  lines = party.send("dan", "recall")[1..]
  expect lines.size == 40
  expect lines[..2] == ["[round 1] <ann> {"a".repeat(63)}", "[round 1] <ann> {"a".repeat(10)}"]
}

test "a visitor recalls a whisper in its place, and an original doesn't" {
  var party = known_deal()
  party.skip_to(1, :recess)
  _ = party.send("ann", "say who wears a fez")
  for line in ["copy dan", "whisper copy me next"] { _ = party.send("eve", line) }
  _ = party.send("bob", "say not me")

  expect party.type_line("cat", "recall") == recalled_by("cat", [
    "[round 1] <ann> who wears a fez",
    "(secret) [round 1] <eve> copy me next",
    "[round 1] <bob> not me",
  ])
  expect party.type_line("dan", "recall")
    == recalled_by("dan", ["[round 1] <ann> who wears a fez", "[round 1] <bob> not me"])
}

test "whispers count towards a visitor's twenty, and leave no sign in an original's" {
  var party = known_deal()
  expect party.type_line("dan", "whisper anyone?") == refused(:not_a_visitor)
  _ = party.send("eve", "whisper sh")
  expect party.send("cat", "recall")[1..] == ["(secret) [round 1] <eve> sh"]
  expect party.send("dan", "recall") == ["Nothing has been said yet."]

  for at in 0..20 { _ = party.send("ann", "say {at}") }
  before = party.send("dan", "recall")
  for _ in 0..50 { _ = party.send("eve", "whisper sh") }
  expect party.send("dan", "recall") == before
  expect party.send("cat", "recall")[1..] == List.filled(20, "(secret) [round 1] <eve> sh")
}

test "a new game has none of the talk from before its start" {
  var party = known_deal()
  _ = party.send("bob", "say good luck")
  _ = party.send("eve", "whisper they'll need it")
  _ = party.skip_to_end()
  _ = party.send("ann", "say again?")
  party.start_known_deal()
  for name in names[..5] {
    expect party.send(name, "recall") == ["Nothing has been said yet."]
  }
}
