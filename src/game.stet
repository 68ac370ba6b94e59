// One game. Its secrets are private to this module, which gives each player only their own.
import ./command { Name }
import ./family { Family }
import ./features { Looks }
import ./seating { Headcount, Seat }

// `source` is whose list the visitor last copied.
pub type Role = original | visitor(fellows: List<Seat>, source: Seat)

// All that one player knows and the table doesn't.
pub data Dossier { role: Role, looks: Looks }

pub type Game { pub readonly names: List<Name>, secrets: Family }

pub fn Game.new(names: [Name]) -> Game {
  players = Headcount.of(names.size) else panic("a game only starts with five to nine players")
  Game { names: copy names, secrets: family.deal(players) }
}

pub fn Game.dossier(self, seat: Seat) -> Dossier {
  member = @secrets.members[seat]
  role: Role = if member.wearing is some(at) {
    :visitor(@secrets.visitors().filter(other => other != seat), @secrets.copies[at].source)
  } else {
    :original
  }

  Dossier { role, looks: member.looks }
}
