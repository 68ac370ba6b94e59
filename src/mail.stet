// Addresses what a table has to say to the connections of the players who may hear it.
import ./game { Game }
import ./play { Notice }
import ./roster { ClientId, Player }

// One or more lines for a client, without the last line ending.
pub data Letter { to: ClientId, text: Text }

pub fn to_everyone(players: [Player], text: Str) -> List<Letter> {
  claim every letter in result { letter.text == text }

  players.filter_map(player => {
    :here(client) = player.presence else return none
    Letter { to: client, text }
  })
}

// Whether each letter is one of the notices, and is for a player who may hear it.
pub spec fn are_addressed(
  letters: [Letter],
  players: [Player],
  current: Game,
  notices: [Notice],
) -> Bool {
  every letter in letters {
    any notice in notices {
      any seat in 0..players.size {
        letter.text == notice.text
          and players[seat].presence == :here(letter.to)
          and match notice.to {
            :everyone => true
            :visitors => seat < current.names.size and current.is_visitor(seat)
            :only(addressee) => seat == addressee
          }
      }
    }
  }
}

// Makes a letter of each notice for each player who is here and may hear it.
pub fn address(players: [Player], current: Game, notices: [Notice]) -> List<Letter> {
  claim are_addressed(result, players, current, notices)

  var letters = List<Letter>()
  for notice in notices {
    for seat, player in players {
      if player.presence is :here(client) and play.hears(current, seat, notice.to) {
        letters.push(Letter { to: client, text: notice.text })
      }
    }
  }

  letters
}
