// How teams and their people are shown.
import avatar { Avatar }
import ../../src/teams { Team }

pub fn color_class(team: Team?) -> HtmlName {
  if team is some(known) { "team-{known.color}" } else { "team-none" }
}

pub view TeamBadge(team: Team) {
  <span class="team-badge team-{team.color}">{team.name}</span>
}

pub view PersonName(name: Str) {
  <span class="with-icon">
    <Avatar name={name} aria-hidden="true"/><span class="name">{name}</span>
  </span>
}
