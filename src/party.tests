// A helper for tests: a table that's played without a network, and what each player is sent.
import ./command { Name, Request }
import ./game { Game }
import ./mail { Letter }
import ./meeting { Phase, Stage }
import ./refusal { Refusal }
import ./room { Return, Room, game_in, key_of }
import ./roster { ClientId }
import ./seating { Headcount, Seat }

pub const names: List<Name> = ["ann", "bob", "cat", "dan", "eve", "fay", "gus", "hal", "ivy"]

pub fn seat_named(name: Name) -> Seat { names.find(name) else panic("no such player") }

pub type Event = ask(Seat, Request) | leave(Seat) | rejoin(Seat) | wait(Duration)

// A room, and what its players know of it without looking inside.
pub data Party {
  room: Room,
  keys: List<Text> = [],
  clients: List<ClientId?> = [],  // who is connected in each seat
  next_client: Int = 100,
  now: MonotonicTime,
}

// `lines` has what each seat was sent.
pub data Outcome { lines: List<List<Text>>, refusal: Refusal? = none }

pub fn Outcome.secret_lines(self, seat: Seat) -> List<Text> {
  @lines[seat].filter(line => line.starts_with("(secret) "))
}

pub fn Party.new(players: Headcount) -> Party {
  var party = Party { room: Room("den", 0), now: Clock.monotonic() }
  for seat, name in names[..players] {
    sent = party.room.join(ClientId(seat), name)
    party.clients.push(ClientId(seat))
    party.keys.push(key_of(party.room, seat))
    expect sent.filter(letter => letter.text.contains(party.keys[seat])).map(letter => letter.to)
      == [ClientId(seat)]
  }

  party
}

pub fn Party.started(players: Headcount) -> Party {
  var party = Party(players)
  _ = party.send("ann", "start")
  party
}

pub fn Party.is_here(self, seat: Seat) -> Bool { @clients[seat] is not none }

pub fn Party.game(self) -> read Game { game_in(@room) else panic("no game") }

pub fn Party.is_over(self) -> Bool { game_in(@room) is none }

pub fn Party.run(edit self, event: Event) -> Outcome {
  var lines = List.filled(@clients.size, List<Text>())
  before = copy @room
  letters = @letters_for(event) catch refusal {
    expect @room == before
    return Outcome { lines, refusal }
  }

  for letter in letters {
    seat = @clients.find(letter.to) else panic("a letter went to someone who has no seat")
    for line in letter.text.lines() { lines[seat].push(line) }
  }

  Outcome { lines }
}

fn Party.letters_for(edit self, event: Event) -> List<Letter> fails Refusal {
  match event {
    :ask(seat, request) => @room.handle(@clients[seat] else panic("away"), request, @now)
    :leave(seat) => @room.leave(@clients[seat].take() else panic("away"), @now)
    :rejoin(seat) => {
      @next_client += 1
      Return { displaced, letters } = @room.rejoin(ClientId(@next_client), @keys[seat], @now)
      expect displaced == replace(edit @clients[seat], ClientId(@next_client))
      letters
    }
    :wait(time) => {
      @now += time
      @room.tick(@now)
    }
  }
}

// No stage has longer than this.
pub fn Party.run_out_of_time(edit self) -> Outcome { @run(:wait(10m)) }

// Lets time run out until the game is at this stage.
pub fn Party.skip_to(edit self, round: Int, phase: Phase) {
  while @game().proceedings.stage() != (Stage { round, phase }) { _ = @run_out_of_time() }
}

// Lets time run out until the game ends, and returns what ann is then told.
pub fn Party.skip_to_end(edit self) -> List<Text> {
  @skip_to(seating.round_count(@game().proceedings.players), :voting)
  @run_out_of_time().lines[0]
}

pub fn Party.type_line(edit self, name: Name, line: Str) -> Outcome {
  parsed = command.parse(line) catch refusal {
    return Outcome { lines: List.filled(@clients.size, List<Text>()), refusal }
  }

  :at_table(request) = parsed else panic("that isn't for a table")
  @run(:ask(seat_named(name), request))
}

// Types a line that has to be taken, and returns what its sender is told.
pub fn Party.send(edit self, name: Name, line: Str) -> List<Text> {
  outcome = @type_line(name, line)
  expect outcome.refusal is none
  outcome.lines[seat_named(name)]
}

// The lines between a heading and the next empty line.
pub fn section(lines: [Text], heading: Text) -> List<Text> {
  top = lines.find(heading) else panic("no such heading")
  expect lines[top - 1] == ""
  below = lines[top + 1..]
  copy below[..below.find("") else panic("the section doesn't end")]
}
