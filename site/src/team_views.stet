// How a team is shown.
import ../../src/teams { Team }

pub view TeamBadge(team: Team) {
  <span class="team-badge team-{team.color}">{team.name}</span>
}
