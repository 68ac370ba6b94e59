// A game's latest talk, for players to read back.
import ./command { Name }

const max_recalled = 20

pub data Message { round: Int, speaker: Name, text: Text }

// The list is frozen, since every command copies its room.
pub type Transcript { aloud: Frozen<List<Message>> }

pub fn Transcript.new() -> Transcript { Transcript { aloud: Frozen.of(List<Message>()) } }

pub fn Transcript.add(edit self, message: Message) { @aloud = with_latest(@aloud.value, message) }

// The oldest comes first.
pub fn Transcript.latest(self) -> List<Message> { @aloud.value }

fn with_latest(earlier: [Message], message: Message) -> Frozen<List<Message>> {
  Frozen.of(earlier.last_items(max_recalled - 1) + [message])
}
