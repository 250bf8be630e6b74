import test_tabs { css }
import server/scenarios { wait }
import ./main { play }
import ./helpers/accounts { invited, signed_in }
import ./helpers/dates { tuesday }
import ./helpers/floors { add_desk, desk_named }
import ./helpers/requests { booking }
import ./helpers/sample

with scenarios

test "a manager adds, equips, renames, moves and removes desks" with test_tabs {
  play(() => {
    manager = signed_in("admin")
    tab = manager.open_tab("/floor")
    tab.click("Add a desk at row 1, column 2")
    tab.click("Standing desk")
    tab.click("Add a desk at row 3, column 1")
    expect desk_named(manager, "2").square == Square { column: 1, row: 3 }
    expect tab.is_visible("2 desks")
    expect tab.texts(css(".tally b")) == ["2", "0", "0", "1", "0", "0"]

    tab.click("Desk 1")
    tab.type("Name", "Window")
    tab.click(css("dialog input[value=dock]"))
    tab.click("Save")
    expect desk_named(manager, "Window").details.equipment == [:monitor, :dock]

    tab.click("Desk Window")
    tab.click("Move")
    tab.click("Move it to row 2, column 5")
    expect desk_named(manager, "Window").square == Square { column: 5, row: 2 }

    tab.click("Desk 2")
    tab.click("Remove")
    tab.click("Remove it")
    expect tab.texts(css(".desk b")) == ["Window"]
  })
}

test "a desk is dragged to another square" with test_tabs {
  play(() => {
    manager = signed_in("admin")
    _ = add_desk(manager, 1)
    tab = manager.open_tab("/floor")
    tab.drag("Desk 1", "Add a desk at row 3, column 4")
    expect desk_named(manager, "1").square == Square { column: 4, row: 3 }
    expect not tab.is_visible("Save")
  })
}

test "a desk that's dropped on the sidebar of a wide floor stays where it was" with test_tabs {
  play(() => {
    manager = signed_in("admin")
    _ = (add_desk(manager, 1), add_desk(manager, grid.max_columns))
    manager.open_tab("/floor").drag("Desk 1", css("aside legend"))
    expect desk_named(manager, "1").square == Square { column: 1, row: 1 }
  })
}

test "a dragged desk lands on the square that shows under the pointer, or else stays put"
    with test_tabs {
  set_time_limit(2m)
  play(() => {
    manager = signed_in("admin")
    home = Square { column: 12, row: 1 }
    (id, _) = (add_desk(manager, home.column), add_desk(manager, grid.max_columns))
    tab = manager.open_tab("/floor")
    tab.scroll_by(css(".floor-frame"), each(0.0, 400.0), 0.0)
    frame = tab.bounding_box(css(".floor-frame"))
    for column in 1..=grid.max_columns by 3 {
      box = tab.bounding_box("Add a desk at row 2, column {column}")
      (x, y) = (box.x + box.width / 2.0, box.y + box.height / 2.0)
      if not (0.0 < x < 1280.0) { continue }  // That's outside the window.
      tab.hover("Desk 1")
      tab.pointer_down()
      tab.point_at("Desk 1", 2.0, 2.0)  // The first move only lifts it.
      tab.point_at(css(".floor-frame"), x - frame.x, y - frame.y)
      tab.pointer_up()
      is_showing = frame.x < x < frame.x + frame.width
      expect desk_named(manager, "1").square
        == if is_showing { Square { column, row: 2 } } else { home }
      manager.send(Server.desks.move(id, home))
      wait(2s)
    }
  })
}

test "two desks can't share a square or a name" {
  play(() => {
    manager = signed_in("admin")
    (first, _) = (add_desk(manager, 1), add_desk(manager, 2))
    occupied = "There's already a desk on that square."
    expect add_desk(manager, 2) fails e and e.message == occupied
    expect manager.send(Server.desks.move(first, Square { column: 2, row: 1 })) fails e
      and e.message == occupied

    renaming = Edit.of(desk_named(manager, "1").details, Details { name: " 2", equipment: [] })
    expect manager.send(Server.desks.update(first, renaming)) fails e
      and e.message == "Another desk has that name."
  })
}

test "a pin stays with a desk that's renamed, though a new desk takes its old name" with test_tabs {
  play(() => {
    office = sample.small_office()
    office.ann.send(booking(tuesday, pin: office.desk(3)))
    seen = desk_named(office.admin, "3").details
    renaming = Edit.of(seen, Details { ..seen, name: "Window" })
    _ = office.admin.send(Server.desks.update(office.desk(3), renaming))
    expect add_desk(office.admin, 8) == desk_named(office.admin, "3").id
    expect office.ann.open_tab("/my-days").texts(css(".desk-link")) == ["Desk Window (pinned)"]
  })
}

test "a desk that has changed isn't edited or removed from a screen that's behind" {
  play(() => {
    manager = signed_in("admin")
    id = add_desk(manager, 1)
    seen = desk_named(manager, "1")
    _ = manager.send(Server.desks.update(id, Edit.of(seen.details, Details {
      name: "A",
      equipment: [],
    })))

    late_edit = Edit.of(seen.details, Details { name: "B", equipment: [] })
    expect manager.send(Server.desks.update(id, late_edit)) fails e
      and e.code == "changed_elsewhere"
    expect manager.send(Server.desks.remove(Seen.of(seen))) fails e
      and e.code == "changed_elsewhere"
  })
}

test "an employee can't change the desks" {
  play(() => {
    (id, ann) = (add_desk(signed_in("admin"), 1), invited("ann"))
    seen = desk_named(ann, "1")
    renaming = Edit.of(seen.details, Details { name: "Mine", equipment: [] })
    expect add_desk(ann, 2) fails e and e.kind is :forbidden
    expect ann.send(Server.desks.update(id, renaming)) fails e and e.kind is :forbidden
    expect ann.send(Server.desks.move(id, Square { column: 2, row: 2 })) fails e
      and e.kind is :forbidden
    expect ann.send(Server.desks.remove(Seen.of(seen))) fails e and e.kind is :forbidden
  })
}
