import test_tabs { open_tab }
import server/scenarios { anonymous }
import ./main { play }
import ./helpers/accounts { invited, sign_in_by_form, signed_in }

test "signing in takes the right password, which its owner can change" with scenarios, test_tabs {
  play(() => {
    (_, tab) = (invited("ann"), open_tab("/"))
    expect tab.is_visible("Desks Near Your Team")
    sign_in_by_form(tab, "ann", "a-wrong-one")
    expect tab.is_visible("Those details don't match an account.")
    sign_in_by_form(tab, "ann", "a-password")
    tab.visit("/account")
    tab.type("Current password", "a-password")
    tab.type("New password", "another-password")
    tab.click("Change password")
    expect tab.is_visible("Your password has been changed.")
  })
}

test "nobody joins without an invitation, with a code or without" with scenarios {
  play(() => {
    // This is written out, so that it can't follow a change to the export's parameters.
    fields = `"name":"bo","email":"bo@example.com","password":"a-password"`
    reply = anonymous().post("/_calls/account/join", "\{{fields}{each("", `,"code":"1"`)}}")
    expect reply.status() == 403 and reply.contains("You need an invitation to join.")
    expect anonymous().send(Server.account.sign_in("bo@example.com", "a-password")) fails _
  })
}

test "the first admin gives their real name" with scenarios, test_tabs {
  play(() => {
    admin = signed_in("admin")
    tab = admin.open_tab("/account")
    tab.type("Your name", "Maya Chen")
    tab.click("Change name")
    expect admin.send(Server.account.my_name()) == "Maya Chen"
  })
}
