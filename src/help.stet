// What a newcomer is told.
import ./command { Verb }
import ./features { Feature }

pub const welcome = """
  COPIES OF THE COMMITTEE
  A game for 5 to 9 friends, not all of whom are themselves.
  Agree on a name for your table, and each type: join TABLE NAME
  To learn the game, type: rules. For the commands, type: help
  """

pub fn commands() -> Text {
  Verb.all.map(verb => "  {verb.form.pad_end(25)}{verb.purpose}").join("\n")
}

pub fn rules() -> Text {
  choices = Feature.all.map(feature => "  {feature.name.pad_end(10)}{feature.words.join(", ")}")
  """
    You are a welcoming committee, and two or three of you are shapeshifting
    VISITORS. They know each other. The rest of you are ORIGINALS.

    Everyone has a secret list, with one word from each of these lines:
    {choices.join("\n")}

    An original's list never changes, and differs from any other original's in
    at least three places. A visitor's list is a copy of someone else's, with
    exactly one mistake. The visitor isn't told where the mistake is.

    On your turn, you INSPECT one feature of another player. Everyone sees where
    you look, but only you see the truth. Then you REPORT it, or lie.

    Between rounds, each visitor has to COPY again, from anyone at all. A copy
    of a visitor starts from the list they have now, mistakes and all. Its own
    mistake may change or undo an earlier one. A copy stays as it is when its
    source changes.

    After the last round, everyone VOTES in secret for those they take to be the
    originals. The committee wins if every original gets more votes than every
    visitor. Otherwise the visitors win.

    Two lists that are nearly alike hide at least one visitor. A feature that
    changes between rounds means a visitor too. Or a liar.
    """
}
