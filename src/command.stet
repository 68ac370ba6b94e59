// Turns a line from a client into a command.
import ./features { Detail, Feature }
import ./refusal { Refusal }

// The name of a player or a table. It's shown to everyone, so it can't hold any punctuation that
// would pass for part of a message.
pub type Name = Text
  where 1 <= it.size <= 16 and it.bytes.all(byte => byte is 'a'..='z' | '0'..='9')

pub type Command =
  | blank
  | help
  | rules
  | quit
  | join(table_name: Name, name: Name)
  | rejoin(table_name: Name, key: Text)
  | at_table(Request)

// A command that takes a seat at a table.
pub type Request = say(Text) | who | start | move(Move)

// A command that takes a game.
pub type Move =
  | me
  | board
  | recall
  | inspect(target: Name, feature: Feature)
  | report(word: Text)
  | declare(List<Detail>)
  | trace(suspect: Name, round: Int, source: Name)
  | untrace(suspect: Name, round: Int)
  | copy(source: Name)
  | whisper(Text)
  | ready
  | vote(List<Name>)

// How each command is typed, and what `help` says about it.
pub table Verb | form: Str                 | purpose: Str {
  join         | "join TABLE NAME"         | "sit at a table, opening it if it's new"
  rejoin       | "rejoin TABLE KEY"        | "take your seat again after being cut off"
  say          | "say TEXT"                | "talk to the table"
  who          | "who"                     | "list the players, and who is holding things up"
  start        | "start"                   | "begin a game"
  me           | "me"                      | "show your role, list and traces, in secret"
  board        | "board"                   | "show every report and declaration so far"
  recall       | "recall"                  | "repeat this game's latest talk, just for you"
  inspect      | "inspect NAME FEATURE"    | "on your turn, learn the truth about one feature"
  report       | "report WORD"             | "tell the table what you saw, or lie"
  declare      | "declare WORD ..."        | "tell the table your own features, or lie"
  trace        | "trace NAME ROUND SOURCE" | "originals: guess in secret whom NAME copied"
  untrace      | "untrace NAME ROUND"      | "originals: withdraw that guess"
  copy         | "copy NAME"               | "visitors: in a recess, take on someone's list"
  whisper      | "whisper TEXT"            | "visitors: talk to the other visitors"
  ready        | "ready"                   | "in a recess, say that the next round can begin"
  vote         | "vote NAME NAME ..."      | "after the last round, name the originals"
  rules        | "rules"                   | "explain the game"
  help         | "help"                    | "show this list"
  quit         | "quit"                    | "hang up"
}

pub fn parse(line: [u8]) -> Command fails Refusal {
  text = (line.utf8() else fail Refusal.unreadable).replace("\t", " ")

  // With a control character, such as CR, a message could pass for the server's.
  if text.char_list().any(char => char.is_unsafe_to_print()) { fail Refusal.unreadable }

  words = text.words().list()
  first = words.first() else return :blank
  verb = Verb.from_name(first.lower_ascii()) else fail Refusal.unknown_command
  message = words[1..].join(" ")
  arguments = words[1..].map(word => word.lower_ascii())
  match (verb, arguments[..]) {
    (:join, [table_name, name]) => :join(parse_name(table_name), parse_name(name))
    (:rejoin, [table_name, key]) => :rejoin(parse_name(table_name), key)
    (:say, [_, ..]) => :at_table(:say(message))
    (:who, []) => :at_table(:who)
    (:start, []) => :at_table(:start)
    (:me, []) => :at_table(:move(:me))
    (:board, []) => :at_table(:move(:board))
    (:recall, []) => :at_table(:move(:recall))
    (:inspect, [target, feature]) => {
      known = Feature.from_name(feature) else fail Refusal.no_such_feature
      :at_table(:move(:inspect(parse_name(target), known)))
    }
    (:report, [word]) => :at_table(:move(:report(word)))
    (:declare, [_, ..]) => :at_table(:move(:declare(arguments.map(word => parse_detail(word)))))
    (:trace, [suspect, round, source]) =>
      :at_table(:move(:trace(parse_name(suspect), parse_round(round), parse_name(source))))
    (:untrace, [suspect, round]) =>
      :at_table(:move(:untrace(parse_name(suspect), parse_round(round))))
    (:copy, [source]) => :at_table(:move(:copy(parse_name(source))))
    (:whisper, [_, ..]) => :at_table(:move(:whisper(message)))
    (:ready, []) => :at_table(:move(:ready))
    (:vote, [_, ..]) => :at_table(:move(:vote(arguments.map(name => parse_name(name)))))
    (:help, _) => :help
    (:rules, _) => :rules
    (:quit, []) => :quit
    else => fail Refusal.usage(verb.form)
  }
}

fn parse_name(word: Str) -> Name fails Refusal { Name.of(word) else fail Refusal.bad_name }

fn parse_detail(word: Str) -> Detail fails Refusal {
  features.detail_named(word) else fail Refusal.no_such_word(word)
}

fn parse_round(word: Str) -> Int fails Refusal {
  word.bytes.parse_digits(10) else fail Refusal.bad_round
}
