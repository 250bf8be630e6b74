// How good a seating is. The total is kept up to date as people move, so trying a move is cheap.
import ../../share/grid { Square }
import ./plan { Plan }

// What it's worth for a person to have at least one teammate beside them. It's high so that a large
// team doesn't get a neater shape by splitting a pair.
const company = 1_000

// These two only settle ties. They leave room, and equipment, for the people who book later.
const cost_of_stranger = 4
const cost_of_spare_equipment = 3

// This is more than the two above can come to, so nobody is moved just for their sake.
pub const cost_of_moving = 60

// On the day itself, no cluster is worth making someone get up.
pub const cost_of_moving_today = 1_000_000

// What two teammates are worth. It fades slowly with distance, to draw them across the room.
pub fn closeness(a: Square, b: Square) -> Int { 1_000 / (1 + a.distance_squared(b)) }

data Place { square: Square, neighbors: List<Int>, equipment_count: Int, team: Int? = none }
data Sitter { team: Int, previous_desk: Int?, desk: Int? = none }

pub type Score {
  pub readonly total: Int = 0,
  places: List<Place>,       // by desk
  sitters: List<Sitter>,     // by person
  members: List<List<Int>>,  // by team
  move_cost: Int,
}

pub fn Score.new(plan: Plan, team_ids: [Text?], move_cost: Int) -> Score {
  sitters = List.filled_by(team_ids.size, person => Sitter {
    team: team_number(team_ids, person),
    previous_desk: plan.previous_desk(person),
  })

  var members = List.filled(sitters.size, List<Int>())
  for person, sitter in sitters { members[sitter.team].push(person) }

  var score = Score { places: places_in(plan), sitters, members, move_cost }
  for person, seat in plan.seats {
    if seat is some(desk) { score.sit(person, desk) }
  }

  score
}

// A team goes by the position of its first member, and someone with no team is a team of one.
fn team_number(team_ids: [Text?], person: Int) -> Int {
  team_ids.find_where(id => id is not none and id == team_ids[person]) else person
}

fn places_in(plan: Plan) -> List<Place> {
  plan.desks.map(((_, desk)) => {
    var neighbors = List<Int>()
    for position, (_, other) in plan.desks {
      if other.square.touches(desk.square) { neighbors.push(position) }
    }

    Place { square: desk.square, neighbors, equipment_count: desk.equipment.size }
  })
}

pub fn Score.desk_of(self, person: Int) -> Int {
  @sitters[person].desk else panic("they have no seat")
}

pub fn Score.team_of(self, person: Int) -> [Int] { @members[@sitters[person].team] }
pub fn Score.neighbors_of(self, desk: Int) -> [Int] { @places[desk].neighbors }

pub fn Score.is_at_new_desk(self, person: Int) -> Bool {
  @sitters[person].desk != @sitters[person].previous_desk
}

// Lists everyone, starting with those who have no teammate beside them.
pub fn Score.lonely_first(self) -> List<Int> {
  people = List.filled_by(@sitters.size, person => person)
  people.sorted_by(person => @has_company(@desk_of(person), @sitters[person].team))
}

// For someone who sits apart from their team, lists the desks beside it that they could take
// without splitting another. It's empty for anyone else.
pub fn Score.ways_to_join_team(self, person: Int) -> List<Int> {
  team = @sitters[person].team
  if @members[team].size == 1 or @has_company(@desk_of(person), team) { return [] }
  var desks = List<Int>()
  for desk, place in @places {
    if place.team is some(theirs) and @has_company(desk, theirs) { continue }
    if @has_company(desk, team) { desks.push(desk) }
  }

  desks
}

// Lists the people of each team that has more than one in.
pub fn Score.teams(self) -> List<List<Int>> { @members.filter(team => team.size > 1) }

// Whether this person's team sits in more than one group of touching desks.
pub fn Score.is_team_split(self, person: Int) -> Bool {
  team = @sitters[person].team
  @group_around(@desk_of(person), desk => @places[desk].team == team).size < @members[team].size
}

// Lists `start`, and every desk that it's joined to by a chain of touching desks that belong.
pub fn Score.group_around(self, start: Int, belongs: fn(Int) -> Bool) -> List<Int> {
  var group: List<Int> = [start], is_found = List.filled(@places.size, false), done = 0
  is_found[start] = true
  while done < group.size {
    for neighbor in @places[group[done]].neighbors {
      if is_found[neighbor] or not belongs(neighbor) { continue }
      is_found[neighbor] = true
      group.push(neighbor)
    }

    done += 1
  }

  group
}

// Scoring a move looks at each teammate, and at a few dozen desks nearby.
pub fn Score.effort_per_move(self) -> Int { 40 + (@members.map(team => team.size).max() else 0) }

// `displaced` is whoever is at that desk. They take the one that `person` leaves.
pub fn Score.move(edit self, person: Int, desk: Int, displaced: Int?) {
  vacated = @desk_of(person)
  @stand(person)
  if displaced is some(other) {
    @stand(other)
    @sit(other, vacated)
  }

  @sit(person, desk)
}

fn Score.sit(edit self, person: Int, desk: Int) {
  @total += @worth(person, desk)
  @sitters[person].desk = desk
  @places[desk].team = @sitters[person].team
}

fn Score.stand(edit self, person: Int) {
  desk = @desk_of(person)
  @sitters[person].desk = none
  @places[desk].team = none
  @total -= @worth(person, desk)
}

// What it adds to the total if this person, who is standing, sits at this desk, which is free.
fn Score.worth(self, person: Int, desk: Int) -> Int {
  sitter = @sitters[person]
  place = @places[desk]
  var worth = -cost_of_spare_equipment * place.equipment_count
  if sitter.previous_desk is some(previous) and previous != desk { worth -= @move_cost }
  for teammate in @members[sitter.team] {
    if @sitters[teammate].desk is some(theirs) {
      worth += closeness(place.square, @places[theirs].square)
    }
  }

  for neighbor in place.neighbors {
    team = @places[neighbor].team else continue
    if team != sitter.team {
      worth -= cost_of_stranger
    } else if not @has_company(neighbor, team) {
      worth += company
    }
  }

  if @has_company(desk, sitter.team) { worth + company } else { worth }
}

fn Score.has_company(self, desk: Int, team: Int) -> Bool {
  @places[desk].neighbors.any(neighbor => @places[neighbor].team == team)
}
