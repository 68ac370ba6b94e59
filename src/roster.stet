// Who sits at a table, and on which connection. A list of players is in the order of their seats.
import ./command { Name }

// Identifies a connection, and is never used for another.
pub type ClientId = distinct Int

// During a game, a player keeps their seat even if they're away.
pub type Presence = here(ClientId) | away(since: MonotonicTime)

// `key` lets a player take their seat back.
pub data Player { name: Name, key: Text, presence: Presence }
