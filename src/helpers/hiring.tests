// Inviting people, and putting them in teams. A roster has each person's name, and their team's.
import server/scenarios { TestClient }
import ../teams
import ./accounts { invited_with_id, signed_in }

pub data Hire { client: TestClient, id: Text, team_id: Text }

pub fn hire(roster: [(Text, Text)]) -> List<Hire> {
  hires = recruit(roster)
  form_teams(hires)
  hires
}

// Adds the people and the teams in the roster's order. Nobody is in a team until `form_teams`.
pub fn recruit(roster: [(Text, Text)]) -> List<Hire> {
  accounts = roster.map(((name, _)) => invited_with_id(name))
  admin = signed_in("admin")
  var team_ids = Map<Text, Text>(), hires = List<Hire>()
  for position, (_, team) in roster {
    team_id = team_ids.get(team) else admin.send(Server.teams.add(team))
    (client, id) = accounts[position]
    hires.push(Hire { client, id, team_id })
    team_ids[team] = team_id
  }

  hires
}

pub fn form_teams(hires: [Hire]) {
  admin = signed_in("admin")
  for person in hires {
    admin.send(Server.teams.add_member(person.team_id, person.id))
  }
}

// Deals p0, p1 and so on to teams of these sizes, in turn.
pub fn dealt_to_teams(sizes: [Int]) -> List<(Text, Text)> {
  var roster = List<(Text, Text)>()
  for round in 0..(sizes.max() else 0) {
    for team, size in sizes {
      if round < size { roster.push(("p{roster.size}", "Team {team}")) }
    }
  }

  roster
}
