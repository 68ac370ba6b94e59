// Declarations, from the line that's typed to the board and the reveal.
import clock { FakeRandom }
import ./known_game { all_hear, known_deal, refused, rig_mistake }
import ./party { Party, names, section }
import ./random_game { Plan, RandomGame, pick }

// The rows under the board's heading, with single spaces.
fn Party.board(edit self) -> List<Text> {
  @send("dan", "board")[1..].map(line => line.words().list().join(" "))
}

test "a declaration is heard by all and goes on the board, and takes no turn or time" {
  var party = known_deal()
  for line in ["inspect bob hat", "report fez"] { _ = party.send("ann", line) }
  _ = party.run(:wait(20s))
  expect party.type_line("ann", "DECLARE Fez amber")
    == all_hear("ann declares for round 1: eyes amber, hat fez.")
  expect party.send("cat", "who").last() == "Round 1: waiting 100 seconds more for bob to inspect."

  for line in ["inspect ann hat", "report bowler"] { _ = party.send("bob", line) }
  _ = party.send("ann", "declare shuffle")
  expect party.board()
    == ["ann 1 amber fez . . . shuffle ann", "1 . bowler . . . . bob", "bob 1 . fez . . . . ann"]
}

test "each feature is declared once a round, and a bad line is refused whole" {
  var party = known_deal()
  _ = party.send("ann", "declare fez")
  expect party.board() == ["ann 1 . fez . . . . ann"]
  expect party.type_line("ann", "declare") == refused(:usage("declare WORD ..."))
  expect party.type_line("ann", "declare amber green") == refused(:feature_repeated(:eyes))
  expect party.type_line("ann", "declare rose rose") == refused(:feature_repeated(:flower))
  expect party.type_line("ann", "declare rose banana") == refused(:no_such_word("banana"))
  expect party.type_line("ann", "declare fez") == refused(:already_declared(:hat))
  expect party.type_line("ann", "declare rose bowler") == refused(:already_declared(:hat))
  expect party.board() == ["ann 1 . fez . . . . ann"]

  _ = party.send("ann", "declare rose")
  party.skip_to(1, :recess)
  expect party.type_line("ann", "declare bowler") == refused(:already_declared(:hat))
  party.skip_to(2, :inspecting(1))
  _ = party.send("ann", "declare bowler")
  expect party.board() == ["ann 1 . fez rose . . . ann", "2 . bowler . . . . ann"]
}

test "a declaration is judged by the list that was worn in its round" {
  var party = known_deal()
  _ = party.send("ann", "declare fez amber skip")
  party.skip_to(1, :recess)
  rig_mistake("wink", "bow")
  _ = party.send("eve", "copy dan")
  expect party.type_line("eve", "declare violet bowler")
    == all_hear("eve declares for round 1: eyes violet, hat bowler.")
  party.skip_to(2, :inspecting(1))
  _ = party.send("eve", "declare violet")

  expect section(party.skip_to_end(), "The false declarations:") == [
    "  Round 1: ann declared hat fez (really bowler), walk skip (really shuffle).",
    "  Round 2: eve declared eyes violet (really grey).",
  ]
}

// The line after a player's own list, if there is one.
fn after_list(lines: [Text]) -> Text? {
  at = lines.find_where(line => line.starts_with("(secret) Your list: ")) else panic("no list")
  lines.get(at + 1)
}

test "a visitor who has copied is shown the list to declare, until the next round" {
  var party = known_deal()
  party.skip_to(1, :inspecting(4))
  for line in ["inspect bob hat", "report bonnet"] { _ = party.send("eve", line) }
  finding = "(secret) You saw in round 1: bob's hat is a bonnet."
  expect after_list(party.send("eve", "me")) == finding

  first = "eyes violet, hat bowler, flower tulip, greeting bow, laugh wheeze, walk shuffle"
  for_declaring = "(secret) For declaring, your list in round 1 was: {first}."
  rig_mistake("wink", "bow")
  copied = party.type_line("eve", "copy dan")
  second = "eyes grey, hat beret, flower daisy, greeting bow, laugh cackle, walk waddle"
  expect copied.lines[4].last_items(3) == ["(secret) Your list: {second}.", for_declaring, finding]
  expect copied.lines[..4] == [[], [], ["(secret) eve copies dan."], []]

  expect after_list(party.send("eve", "me")) == for_declaring
  _ = party.send("eve", "ready")
  expect after_list(party.send("eve", "me")) == for_declaring
  expect after_list(party.run(:rejoin(4)).lines[4]) == for_declaring
  _ = party.send("eve", "declare violet bowler tulip bow wheeze shuffle")

  // cat's copy is made on a time-out.
  expect not party.run(:wait(4m)).lines[2].any(line => line.contains("For declaring"))
  expect after_list(party.send("eve", "me")) == finding

  party.skip_to(2, :recess)
  expect after_list(party.send("eve", "copy ann"))
    == "(secret) For declaring, your list in round 2 was: {second}."
  expect not party.skip_to_end().has("The false declarations:")
}

// The words of the list that `me` gives for declaring, or else of the player's only list.
fn words_to_declare(lines: [Text]) -> List<Text> {
  shown = lines.filter_map(line => line.cut_text(" was: ").1 else line.cut_text("Your list: ").1)
  list = shown.last() else panic("no list")
  list.trim_suffix(".")
    .split_text(", ")
    .map(detail => copy (detail.cut(' ').1 else panic("no word")))
}

// This knows nothing of which list a declaration is about.
test "a player who declares what they're shown is never called a liar" (plan: Plan)
    with Random = FakeRandom { seed: plan.seed } {
  var sample = RandomGame(plan)
  var outcome = sample.opening, rng = plan.spare_rng()
  sample.play((party, event) => {
    if event is :ask(seat, :move(:declare(_))) {
      name = names[seat]
      word = pick(edit rng, words_to_declare(party.send(name, "me")))
      _ = party.type_line(name, "declare {word}")
    } else {
      outcome = party.run(event)
    }
  })

  expect outcome.lines.any(lines => lines.has("The points:"))
  expect not outcome.lines.any(lines => lines.has("The false declarations:"))
}
