// A game's latest talk, for players to read back.
import ./command { Name }

const max_recalled = 20

pub type Voice = aloud | whispered

pub data Message { round: Int, speaker: Name, voice: Voice, text: Text }

// Each side has its own list, since an original would notice if a whisper pushed a message out of
// theirs. The lists are frozen, since every command copies its room.
pub type Transcript {
  for_originals: Frozen<List<Message>> = Frozen.of([]),
  for_visitors: Frozen<List<Message>> = Frozen.of([]),
}
  claim every said in @for_originals.value { said.voice is :aloud }

pub fn Transcript.new() -> Transcript { Transcript {} }

pub fn Transcript.add(edit self, message: Message) {
  @for_visitors = with_latest(@for_visitors.value, message)
  if message.voice is :aloud { @for_originals = with_latest(@for_originals.value, message) }
}

// The oldest comes first.
pub fn Transcript.latest(self, is_visitor: Bool) -> List<Message> {
  if is_visitor { @for_visitors.value } else { @for_originals.value }
}

fn with_latest(earlier: [Message], message: Message) -> Frozen<List<Message>> {
  Frozen.of(earlier.last_items(max_recalled - 1) + [message])
}
