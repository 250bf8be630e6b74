import test_tabs { css }
import server/scenarios { TestClient }
import ./main { play }
import ./helpers/accounts { invited, invited_with_id, signed_in }

with scenarios

test "a manager makes teams, moves someone between them, and deletes one" with test_tabs {
  play(() => {
    _ = invited("ann")
    tab = signed_in("admin").open_tab("/teams")
    for name in ["Sales", "Design"] {
      tab.type("New team", name)
      tab.click("Add team")
      tab.type("People in {name}", "an")
      tab.click(css("[role=option]"))
    }

    expect tab.texts(css(".team-card h2")) == ["Design", "Sales"]
    expect tab.texts(css(".team-card small")) == ["1 person", "0 people"]
    expect tab.is_visible("Not in a team yet: Admin")

    tab.click("Rename Design")
    tab.type("Team name", "SALES")
    tab.click("Save")
    expect tab.is_visible("There's already a team with that name.")
    tab.type("Team name", "Art")
    tab.click("Save")
    tab.click("Delete Art")
    tab.click("Delete it")
    expect tab.is_visible("Not in a team yet: Admin, ann")
  })
}

test "a screen that's behind can't undo a move, or put someone in a deleted team" {
  play(() => {
    (manager, (_, ann)) = (signed_in("admin"), invited_with_id("ann"))
    (sales, design) =
      (manager.send(Server.teams.add("Sales")), manager.send(Server.teams.add("Design")))
    manager.send(Server.teams.add_member(design, ann))
    manager.send(Server.teams.remove_member(sales, ann))
    manager.send(Server.teams.remove(Seen.of(Team { id: sales, name: "Sales", color: 0 })))
    expect manager.send(Server.teams.add_member(sales, ann)) fails e
      and e.message == "That team has been deleted."
    expect manager.send(Server.teams.directory()).people[1].team_id == design

    manager.send(Server.teams.remove_member(design, ann))
    expect manager.send(Server.teams.directory()).people[1].team_id is none
  })
}

test "a new team gets the first of the colors that are used least" {
  play(() => {
    manager = signed_in("admin")
    added = List.filled_by(11, number => add_team(manager, "Team {number}"))
    expect added.map(team => team.color) == [0, 1, 2, 3, 4, 5, 6, 7, 8, 9, 0]
    manager.send(Server.teams.remove(Seen.of(added[3])))
    expect add_team(manager, "Last").color == 3
  })
}

fn add_team(manager: TestClient, name: TeamName) -> Team {
  id = manager.send(Server.teams.add(name))
  manager.send(Server.teams.directory()).teams.first_where(team => team.id == id) else never
}

test "an employee can't change the teams" with test_tabs {
  play(() => {
    (id, (ann, ann_id)) =
      (signed_in("admin").send(Server.teams.add("Sales")), invited_with_id("ann"))
    for call in [
      Server.teams.add_member(id, ann_id),
      Server.teams.remove_member(id, ann_id),
      Server.teams.remove(Seen.of(Team { id, name: "Sales", color: 0 })),
    ] {
      expect ann.send(call) fails e and e.kind is :forbidden
    }

    expect ann.send(Server.teams.add("Mine")) fails e and e.kind is :forbidden
    expect ann.send(Server.teams.rename(id, Edit.of("Sales", "Mine"))) fails e
      and e.kind is :forbidden
    expect ann.open_tab("/teams").is_visible("This screen is for office managers.")
  })
}
