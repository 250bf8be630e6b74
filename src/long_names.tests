// Anyone can choose their own name, and it's drawn on everyone else's screens.
import calls { Edit }
import test_tabs { css }
import server/scenarios
import ./account
import ./desks { Details }
import ./main { play }
import ./teams
import ./helpers/accounts { invited, signed_in }
import ./helpers/dates { tuesday, wednesday }
import ./helpers/floors { add_desk }
import ./helpers/requests { adding_holiday, booking }

test "every screen fits its window, with the longest names that are accepted"
    with scenarios, test_tabs {
  set_time_limit(3m)
  play(() => {
    (admin, ann) = (signed_in("admin"), invited("ann"))
    word = each("WWWWWWWWWW", "WWWWWWWWW ")
    _ = ann.send(Server.account.rename(Edit.of("ann", word.repeat(10))))
    team_id = admin.send(Server.teams.add(word.repeat(4)))
    for person in admin.send(Server.teams.directory()).people {
      admin.send(Server.teams.add_member(team_id, person.id))
    }

    (desk_id, _) = (add_desk(admin, 1), add_desk(admin, 2))
    plain = Details { name: "1", equipment: [] }
    _ = admin.send(Server.desks.update(desk_id, Edit.of(plain, Details {
      ..plain,
      name: "WWWWWWWW",
    })))

    admin.send(booking(tuesday, pin: desk_id))
    ann.send(booking(tuesday))
    admin.send(adding_holiday(wednesday, word.repeat(4)))

    tab = admin.open_tab("/")
    var too_wide = List<(Int, Text)>()
    for width in [1280, 390] {
      tab.resize(width, 800)
      for address in [
        "/", "/days/2027-03-02", "/days/2027-03-03", "/my-days", "/floor", "/teams", "/people",
        "/settings",
      ] {
        tab.visit(address)
        is_cut_off =
          tab.bounding_boxes(css("main, td")).any(cell => cell.x + cell.width > F64(width))
        if is_cut_off or tab.overflows_horizontally(css("html")) { too_wide.push((width, address)) }
      }
    }

    expect too_wide == []
  })
}
