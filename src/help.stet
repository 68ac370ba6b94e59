// What a newcomer is told.
import ./command { Verb }
import ./features { Feature }

pub const welcome = """
  COPIES OF THE COMMITTEE
  A game for 5 to 9 friends, not all of whom are themselves.
  Agree on a name for your table, and each type: join TABLE NAME
  To learn the game, type: rules. For the commands, type: help
  """

pub fn commands() -> Text {
  Verb.all.map(verb => "  {verb.form.pad_end(25)}{verb.purpose}").join("\n")
}

pub fn rules() -> Text {
  choices = Feature.all.map(feature => "  {feature.name.pad_end(10)}{feature.words.join(", ")}")
  """
    You are a welcoming committee, and two or three of you are shapeshifting
    VISITORS. They know each other. The rest of you are ORIGINALS.

    Everyone has a secret list, with one word from each of these lines:
    {choices.join("\n")}

    An original's list never changes, and differs from any other original's in
    at least three places. A visitor's list is a copy of someone else's, with
    exactly one mistake. The visitor isn't told where the mistake is.

    On your turn, you INSPECT one feature of another player. Everyone sees where
    you look, but only you see the truth. Then you REPORT it, or lie.

    Between rounds, each visitor has to COPY again, from anyone at all. A copy
    of a visitor starts from the list they have now, mistakes and all. Its own
    mistake may change or undo an earlier one. A copy stays as it is when its
    source changes.

    At any time, you can DECLARE your own features, or lie about them: each one
    once a round. That's about the list you wore in the latest round to have
    begun, even if you've since copied. The board shows what has been declared,
    and the end of the game shows what was false.

    At any time, an original can also TRACE a copy in secret, for a round that
    has begun. To guess that eve's list in round 2 was copied directly from bob,
    type: trace eve 2 bob. You hold one trace for each player and round, and can
    replace it, or UNTRACE it, until the game ends.

    After the last round, everyone VOTES in secret for those they take to be the
    originals. The committee wins if every original gets more votes than every
    visitor. Otherwise the visitors win.

    Then come the POINTS. An original gets 2 for each right trace, and loses 1
    for each wrong one. A visitor gets 3 for each of their copies that nobody
    traced rightly. Everyone on the winning side gets 5.

    Two lists that are nearly alike hide at least one visitor. A feature that
    changes between rounds means a visitor too. Or a liar.
    """
}
