// A game that's over, which is kept for a while so that its players can still get its reveal.
import sha256
import ./command { Name }
import ./game { Game }
import ./play

const time_to_keep_reveal = 10m

// `keys` is in the order of the game's seats, and outlasts them.
pub data PastGame { played: Game, keys: List<Text>, ended: MonotonicTime }

// A game's reveal, and the name that a key's owner played under.
pub data Recap { text: Text, name: Name }

// Whether the reveal can still be asked for.
pub fn PastGame.is_recent(self, now: MonotonicTime) -> Bool { now < @ended + time_to_keep_reveal }

// Returns none if it's too late, or if the key wasn't used in this game.
pub fn PastGame.recap(self, key: Str, now: MonotonicTime) -> Recap? {
  if not @is_recent(now) { return none }
  seat = try @keys.find_where(each => sha256.constant_time_eq(each, key))
  text = play.reveal_text(@played) else panic("a game is only kept once it's over")
  Recap { text, name: @played.names[seat] }
}
