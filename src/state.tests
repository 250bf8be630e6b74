// These tests break each rule in `State.rules` on purpose. The mutations never do, so nothing else
// would notice if a rule were weakened or removed. The same works for a rule that you add.

const manager = Role.staff.rank()

// Returns whether the rules let `user_id` make this edit, starting from a State with one desk.
fn is_allowed(user_id: Str, role: Int = 0, make_edit: fn(edit State)) -> Bool {
  var before = State {}
  before.desks.insert("plain", Desk {
    name: "A1",
    square: Square { column: 1, row: 1 },
    equipment: [],
  })

  before.teams.insert("design", Team { name: "Design", color: 0 })
  before.employees.insert("bo", Employee { name: "Bo", team_id: "design" })
  var after = copy before, tx = saved_state.fake_tx(user_id, Moment.epoch(), role)
  make_edit(edit after)
  saved_state.run_rules(before, after, edit tx)
  tx.broken_rule is none  // It's an Error, whose text() is the rule's message, or else its name.
}

test "only a manager changes who is in a team" {
  in_design = Employee { name: "Ann", team_id: "design" }
  expect is_allowed("ann", current => current.employees.put("ann", Employee { name: "Ann" }))
  expect not is_allowed("bo", current => current.employees.put("ann", Employee { name: "Ann" }))
  expect not is_allowed("ann", current => current.employees.put("ann", in_design))
  expect is_allowed("bo", manager, current => current.employees.put("ann", in_design))
}

test "everyone's team exists" {
  in_sales = Employee { name: "Ann", team_id: "sales" }
  expect not is_allowed("bo", manager, current => current.employees.put("ann", in_sales))
  expect not is_allowed("bo", manager, current => current.teams.remove("design"))
}

test "only a manager changes the teams" {
  sales = Team { name: "Sales", color: 1 }
  expect is_allowed("bo", manager, current => current.teams.put("sales", sales))
  expect not is_allowed("bo", current => current.teams.put("sales", sales))
}

test "only a manager changes the desks" {
  expect is_allowed("bo", manager, current => current.desks.remove("plain"))
  expect not is_allowed("bo", current => current.desks.remove("plain"))
}

test "only a manager changes the calendar" {
  expect is_allowed("bo", manager, current => { current.calendar.open_days = [1] })
  expect not is_allowed("bo", current => { current.calendar.open_days = [1] })
}
