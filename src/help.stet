// What a newcomer is told.
import ./command { Verb }

pub const welcome = """
  COPIES OF THE COMMITTEE
  A game for 5 to 9 friends, not all of whom are themselves.
  Agree on a name for your table, and each type: join TABLE NAME
  You can also type: help
  """

pub fn commands() -> Text {
  Verb.all.map(verb => "  {verb.form.pad_end(22)}{verb.purpose}").join("\n")
}
