// The desks, which a manager places on the grid.
import calls { Edit, Seen }
import unicode
import server/backend { Staff, Tx, User }
import ../share/equipment { Equipment }
import ../share/grid { Square }
import ./account
import ./calendar
import ./state { Desk, State }

pub type DeskName = state.DeskName

pub data Details { name: DeskName, equipment: List<Equipment> }
pub data PlacedDesk { key id: Text, square: Square, details: Details }

fn PlacedDesk.new(id: Str, desk: Desk) -> PlacedDesk {
  details = Details { name: desk.name, equipment: desk.equipment }
  PlacedDesk { id, square: desk.square, details }
}

export query list(user: User, db: State) -> List<PlacedDesk> {
  db.visible_desks(user).map(((id, desk)) => PlacedDesk(id, desk))
}

// The new desk is named by the lowest number that's free. Returns its id.
export mutation add(
  _: Staff,
  edit db: State,
  edit tx: Tx,
  square: Square,
  kinds: List<Equipment>,
) -> Text {
  check_empty(db, square)
  id = tx.new_id()
  db.desks.insert(id, Desk { name: next_name(db), square, equipment: equipment.in_order(kinds) })
  reseat(edit db, tx)
  id
}

export mutation update(
  _: Staff,
  edit db: State,
  edit tx: Tx,
  id: Text,
  change: Edit<Details>,
) -> Details {
  saved = find(db, id)
  typed = change.over(PlacedDesk(id, saved).details)
  if id_by_name(db, typed.name) is some(other) and other != id {
    fail calls.invalid("Another desk has that name.", field: "name")
  }

  desk = Desk { ..saved, name: typed.name, equipment: equipment.in_order(typed.equipment) }
  db.desks.put(id, desk)
  if desk.equipment != saved.equipment { reseat(edit db, tx) }
  PlacedDesk(id, desk).details
}

export mutation move(staff: Staff, edit db: State, edit tx: Tx, id: Text, square: Square) {
  saved = find(db, id)
  if saved.square == square { return }
  check_empty(db, square)
  check_not_pinned(db, tx, staff, id)
  db.desks.put(id, Desk { ..saved, square })
  reseat(edit db, tx)
}

export mutation remove(staff: Staff, edit db: State, edit tx: Tx, seen: Seen<PlacedDesk>) {
  id = seen.value.id
  saved = db.desks.get(id) else return
  seen.check_unchanged(PlacedDesk(id, saved))
  check_not_pinned(db, tx, staff, id)
  db.desks.remove(id)
  reseat(edit db, tx)
}

fn reseat(edit db: State, tx: Tx) {
  if db.rearrange_all_days(tx) is some(date) {
    fail calls.invalid(
      "That would leave someone without a suitable desk on {calendar.in_words(date)}."
    )
  }
}

fn check_not_pinned(db: State, tx: Tx, staff: Staff, id: Str) {
  (date, person_id) = db.next_pin(staff, id, db.today(tx)) else return
  (name, day) = (account.name_of(db, person_id), calendar.in_words(date))
  fail calls.invalid("{name} has pinned this desk for {day}. Ask them to unpin it first.")
}

fn find(db: State, id: Str) -> Desk {
  db.desks.get(id) else fail calls.not_found("That desk has been removed.")
}

fn check_empty(db: State, square: Square) {
  if db.desks.find(it => it.square, (square.row, square.column)) is not none {
    fail calls.invalid("There's already a desk on that square.")
  }
}

fn id_by_name(db: State, name: Str) -> Text? {
  db.desks.find(it => it.name, unicode.name_key(name))?.0
}

fn next_name(db: State) -> DeskName {
  var number = 1
  while id_by_name(db, "{number}") is not none { number += 1 }
  DeskName.of("{number}") else panic("the grid holds only a few hundred desks")
}
