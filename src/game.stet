// One game. Its secrets are private to this module, which gives each player only their own.
import ./command { Name }
import ./family { Family }
import ./features { Feature, Looks, Value }
import ./meeting { Inspection, Meeting, Report }
import ./refusal { Refusal }
import ./seating { Headcount, Seat }

// `source` is whose list the visitor last copied.
pub type Role = original | visitor(fellows: List<Seat>, source: Seat)

// What an inspector really saw.
pub data Finding { inspection: Inspection, value: Value }

// All that one player knows and the table doesn't.
pub data Dossier { role: Role, looks: Looks, findings: List<Finding> }

pub type Game {
  pub readonly names: List<Name>,
  pub readonly proceedings: Meeting,
  secrets: Family,
  findings: List<Finding> = [],
}

pub fn Game.new(names: [Name]) -> Game {
  players = Headcount.of(names.size) else panic("a game only starts with five to nine players")
  Game { names: copy names, proceedings: Meeting(players), secrets: family.deal(players) }
}

pub fn Game.seat_named(self, name: Name) -> Seat fails Refusal {
  @names.find(name) else fail Refusal.no_such_player(name)
}

pub fn Game.dossier(self, seat: Seat) -> Dossier {
  // A player is given their own list and findings, and nobody else's.
  claim result.looks == @secrets.members[seat].looks
  claim every finding in result.findings { finding.inspection.inspector == seat }

  member = @secrets.members[seat]
  role: Role = if member.wearing is some(at) {
    :visitor(@secrets.visitors().filter(other => other != seat), @secrets.copies[at].source)
  } else {
    :original
  }

  findings = @findings.filter(finding => finding.inspection.inspector == seat)
  Dossier { role, looks: member.looks, findings }
}

pub fn Game.inspect(edit self, inspector: Seat, target: Seat, feature: Feature) -> Finding
    fails Refusal {
  // An inspection tells the truth about what was asked, and changes nobody.
  claim if succeeds {
    result.value == @secrets.members[target].looks.values[Int(feature)]
      and result.inspection == Inspection { round: @proceedings.round, inspector, target, feature }
  }

  claim @secrets == old @secrets

  inspection = @proceedings.inspect(inspector, target, feature)
  finding = Finding { inspection, value: @secrets.looks_of(target).value(feature) }
  @findings.push(finding)
  finding
}

pub fn Game.report(edit self, reporter: Seat, word: Str) -> Report fails Refusal {
  @proceedings.report(reporter, word)
}
