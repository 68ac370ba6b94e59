// One table and its players. It never touches a socket: each change returns the letters to send.
import ./command { Name, Request }
import ./refusal { Refusal }

const max_players = 9

// Identifies a connection, and is never used for another.
pub type ClientId = distinct Int

// One or more lines for a client, without the last line ending.
pub data Letter { to: ClientId, text: Text }

data Player { name: Name, client: ClientId }

pub type Room { name: Name, players: List<Player> = [] }

pub fn Room.new(name: Name) -> Room { Room { name } }

pub fn Room.is_empty(self) -> Bool { @players.is_empty() }

pub fn Room.join(edit self, client: ClientId, name: Name) -> List<Letter> fails Refusal {
  if @players.any(player => player.name == name) { fail Refusal.name_taken }
  if @players.size >= max_players { fail Refusal.table_full }

  arrival = @to_everyone("{name} sits down.")
  @players.push(Player { name, client })
  arrival + [Letter { to: client, text: "You are {name}. {@roll_call()}" }]
}

pub fn Room.leave(edit self, client: ClientId) -> List<Letter> {
  player = @players.remove(@seat_of(client))
  @to_everyone("{player.name} leaves.")
}

pub fn Room.handle(edit self, client: ClientId, request: Request) -> List<Letter> fails Refusal {
  name = @players[@seat_of(client)].name
  match request {
    :say(message) => @to_everyone("<{name}> {message}")
    :who => [Letter { to: client, text: @roll_call() }]
  }
}

fn Room.seat_of(self, client: ClientId) -> Size {
  @players.find_where(player => player.client == client)
    else panic("the hall only passes on a client who is seated here")
}

fn Room.roll_call(self) -> Text {
  "At table {@name}: {@players.map(player => player.name).join(", ")}."
}

fn Room.to_everyone(self, text: Str) -> List<Letter> {
  @players.map(player => Letter { to: player.client, text })
}
