// One table and its players. It never touches a socket: each change returns the letters to send.
import ./command { Name, Request }
import ./game { Game }
import ./play { Notice }
import ./refusal { Refusal }
import ./seating { Seat, max_players, min_players }

// Identifies a connection, and is never used for another.
pub type ClientId = distinct Int

// One or more lines for a client, without the last line ending.
pub data Letter { to: ClientId, text: Text }

// During a game, a player keeps their seat even if they're away.
type Presence = here(ClientId) | away

data Player { name: Name, presence: Presence }

// While there's a game, `players` is in the order of its seats.
pub type Room { name: Name, players: List<Player> = [], current: Game? = none }

pub fn Room.new(name: Name) -> Room { Room { name } }

pub fn Room.is_deserted(self) -> Bool { @players.all(player => player.presence is :away) }

pub fn Room.join(edit self, client: ClientId, name: Name) -> List<Letter> fails Refusal {
  if @current is not none { fail Refusal.game_under_way }
  if @players.any(player => player.name == name) { fail Refusal.name_taken }
  if @players.size >= max_players { fail Refusal.table_full }

  arrival = @to_everyone("{name} sits down.")
  @players.push(Player { name, presence: :here(client) })
  welcome = "You are {name}. {@roll_call()}\nWhen all your friends are here, type: start"
  arrival + [Letter { to: client, text: welcome }]
}

pub fn Room.leave(edit self, client: ClientId) -> List<Letter> {
  seat = @seat_of(client)
  if @current is none {
    player = @players.remove(seat)
    return @to_everyone("{player.name} leaves.")
  }

  @players[seat].presence = :away
  @to_everyone("{@players[seat].name} is away.")
}

pub fn Room.handle(edit self, client: ClientId, request: Request) -> List<Letter> fails Refusal {
  seat = @seat_of(client)
  match request {
    :say(message) => @to_everyone("<{@players[seat].name}> {message}")
    :who => [Letter { to: client, text: @roll_call() }]
    :start => @start(seat)
    :move(move) => {
      edit current = @current else fail Refusal.no_game
      notices = play.perform(edit current, seat, move)
      @publish(notices)
    }
  }
}

fn Room.start(edit self, starter: Seat) -> List<Letter> fails Refusal {
  if @current is not none { fail Refusal.game_under_way }
  if @players.size < min_players { fail Refusal.too_few_players }

  current = Game(@players.map(player => player.name))
  notices = play.opening(current, starter)
  @current = current
  @publish(notices)
}

// Addresses the game's notices. If they end it, the table is cleared for another.
fn Room.publish(edit self, notices: [Notice]) -> List<Letter> {
  current = @current else panic("only a game makes notices")
  letters = address(@players, current, notices)
  if current.proceedings.phase is :over {
    @current = none
    @players.retain(player => player.presence is :here(_))
  }

  letters
}

fn Room.seat_of(self, client: ClientId) -> Seat {
  @players.find_where(player => player.presence == :here(client))
    else panic("the hall only passes on a client who is seated here")
}

fn Room.roll_call(self) -> Text {
  names =
    @players.map(player => "{player.name}{if player.presence is :away { " (away)" } else { "" }}")
  "At table {@name}: {names.join(", ")}."
}

fn Room.to_everyone(self, text: Str) -> List<Letter> {
  @players.filter_map(player => {
    :here(client) = player.presence else return none
    Letter { to: client, text }
  })
}

// Makes a letter of each notice for each player who is here and may hear it.
fn address(players: [Player], current: Game, notices: [Notice]) -> List<Letter> {
  var letters = List<Letter>()
  for notice in notices {
    for seat, player in players {
      if player.presence is :here(client) and play.hears(current, seat, notice.to) {
        letters.push(Letter { to: client, text: notice.text })
      }
    }
  }

  letters
}
