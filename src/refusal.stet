// Why a command was refused. Only its sender is told, and nothing changes.
import ./features { Feature }

pub type Refusal =
  | unreadable
  | line_too_long
  | unknown_command
  | usage(Text)
  | bad_name
  | not_seated
  | already_seated
  | name_taken
  | table_full
  | too_many_tables
  | wrong_key
  | too_few_players
  | game_under_way
  | no_game
  | no_such_player(Text)
  | no_such_feature
  | no_such_value(Feature)
  | no_such_word(Text)
  | feature_repeated(Feature)
  | already_declared(Feature)
  | not_your_turn
  | inspect_first
  | report_first
  | yourself
  | not_in_recess
  | already_ready
  | not_a_visitor
  | already_copied
  | copy_first
  | not_an_original
  | bad_round
  | round_not_begun(latest: Int)
  | stranger_in_trace(Text)
  | own_list
  | own_source
  | no_such_trace
  | not_voting
  | bad_ballot(size: Size)

pub fn Refusal.explanation(self) -> Text {
  match self {
    :unreadable => "Send plain UTF-8 text, with no control characters."
    :line_too_long => "That line is too long."
    :unknown_command => "That isn't a command, and nobody else saw it. Try: help"
    :usage(form) => "Type it like this: {form}"
    :bad_name => "A name is 1 to 16 letters or digits, from a to z and 0 to 9."
    :not_seated => "Sit down first: join TABLE NAME"
    :already_seated => "You already have a seat."
    :name_taken => "Someone at that table has that name."
    :table_full => "That table is full."
    :too_many_tables => "You can't open another table just now."
    :wrong_key => "No seat at that table has that key. Goodbye."
    :too_few_players => "A game needs at least five players."
    :game_under_way => "That table is in the middle of a game."
    :no_game => "No game has started. When all your friends are here, type: start"
    :no_such_player(name) => "Nobody in this game is called {name}."
    :no_such_feature => "The features are: {Feature.all.map(feature => feature.name).join(", ")}."
    :no_such_value(feature) => "Report one of these: {feature.words.join(", ")}."
    :no_such_word(word) => "You can't declare {word}. For the words that you can, type: rules"
    :feature_repeated(feature) => "Give just one word for your {feature.name}."
    :already_declared(feature) =>
      "You've declared your {feature.name} for this round. Leave it out."
    :not_your_turn => "It isn't your turn."
    :inspect_first => "Inspect someone first: inspect NAME FEATURE"
    :report_first => "You've had your look. Now type: report WORD"
    :yourself => "Choose someone other than yourself."
    :not_in_recess => "That's for the recess between rounds."
    :already_ready => "You've said that you're ready."
    :not_a_visitor => "Only visitors can do that. Nobody saw you try."
    :already_copied => "You've taken your copy for this recess."
    :copy_first => "Your shape is slipping. First type: copy NAME"
    :not_an_original => "Only originals can do that. Nobody saw you try."
    :bad_round => "Give the round as its number, such as 1."
    :round_not_begun(latest) => "Choose a round that has begun. The latest is round {latest}."
    :stranger_in_trace(name) => "Nobody in this game is called {name}. For the names, type: who"
    :own_list => "Trace someone else's list. You can only be its source."
    :own_source => "Nobody copies themselves. Choose another source."
    :no_such_trace => "You hold no such trace. To see those that you do, type: me"
    :not_voting => "The vote comes after the last round."
    :bad_ballot(size) => "Name exactly {size} different players. You can name yourself."
  }
}
