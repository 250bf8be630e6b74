// The drawing of who sits where.
import icons { Icon }
import extra/zoomable { Zoomable }
import ../../share/equipment
import ../../share/grid
import ../../src/bookings { Choice }
import ../../src/days { Seat }
import ../../src/desks { PlacedDesk }
import ../../src/teams { Team }
import ./equipment_views { EquipmentIcons }
import ./floor_grid { FloorGrid, Tile }
import ./team_views { color_class }

pub fn desk_of(seat: Seat, all_desks: [PlacedDesk]) -> PlacedDesk? {
  all_desks.first_where(desk => desk.id == seat.desk_id)
}

pub fn teammates_beside(seat: Seat, seats: [Seat], all_desks: [PlacedDesk]) -> List<Seat> {
  (some(team), some(desk)) = (seat.team, desk_of(seat, all_desks)) else return []
  nearby = all_desks.filter(other => other.square.touches(desk.square))
  seats.filter(other => other.team == team and desk_of(other, nearby) is not none)
}

// `choice` is what the person is asking for, and is none if they can't book this day.
pub view SeatingChart(
  all_desks: List<PlacedDesk>,
  seats: List<Seat>,
  choice: Choice?,
  on.pick: Text,
) {
  live area = grid.bounds(all_desks.map(desk => desk.square))
  live needs = choice?.needs else []

  <div class="stack chart">
    <Zoomable label="Seating plan" class="floor-frame zoomed" most={4.0}>
      <FloorGrid area={@area} aria-label="Desks">
        for desk in all_desks {
          seat = seats.first_where(it => it.desk_id == desk.id)
          <Tile
            area={@area}
            square={desk.square}
            class="desk {color_class(seat?.team)}"
            class.taken={seat is not none}
            class.mine={seat?.is_mine == true}
            class.unsuitable={not equipment.covers(desk.details.equipment, @needs)}
            aria-label={describe(desk, seat)}
            aria-pressed={choice?.pinned_desk_id == desk.id}
            data-tip="{describe(desk, seat)} · {equipment_views.in_words(desk.details.equipment)}"
            on.click={on.pick(desk.id)}
          >
            <DeskFace desk={desk} seat={seat}/>
          </Tile>
        }
      </FloorGrid>
    </Zoomable>
    <Legend seats={seats} has_needs={not @needs.is_empty()}/>
  </div>
}

fn describe(desk: PlacedDesk, seat: Seat?) -> Text {
  sitter = seat else return "Desk {desk.details.name}: free"
  team = if sitter.team is some(theirs) { " of {theirs.name}" } else { "" }
  pin = if sitter.is_pinned { ", pinned" } else { "" }
  "Desk {desk.details.name}: {sitter.name}{team}{pin}"
}

view DeskFace(desk: PlacedDesk, seat: Seat?) {
  <small>
    {desk.details.name} if seat?.is_pinned == true { <Icon name={icons.pin}/> }
  </small>
  match seat {
    some(sitter) if sitter.is_mine => <b>"You"</b>
    some(sitter) => <b>{sitter.name.trim().cut(' ').0}</b>
    none => <span class="muted">"Free"</span>
  }
  <EquipmentIcons kinds={desk.details.equipment}/>
}

fn head_counts(seats: [Seat]) -> List<(Team, Int)> {
  var counts = Map<Team, Int>()
  for team in seats.filter_map(seat => seat.team) { counts.get_or_insert(team, 0) += 1 }
  counts.map((team, count) => (team, count)).sorted_by(((team, _)) => team.name[..])
}

view Legend(seats: [Seat], has_needs: Bool) {
  <div class="row legend">
    for (team, count) in head_counts(seats) key team.id {
      <span class="team-badge team-{team.color}">"{team.name} · {count}"</span>
    }
    <small class="with-icon muted end"><Icon name={icons.pin}/>"Pinned"</small>
    if has_needs {
      <small class="with-icon muted">
        <span class="swatch unsuitable"></span>"Lacks what you need"
      </small>
    }
  </div>
}
