// The example in README.md, a paragraph for each step.
import test_tabs { BrowserTab, css, open_tab }
import server/scenarios { checkpoint }
import ./main { play }
import ./helpers/accounts { mailed_code, sign_in_by_form }

fn book_next_monday(tab: BrowserTab) {
  tab.click("Week")
  tab.click("Next week")
  tab.click("Book Monday, Mar 8")
  tab.click("Book this day")
}

test "a new user gets from an empty office to two teammates side by side"
    with scenarios, test_tabs {
  play(() => {
    (tab, since) = (open_tab("/"), checkpoint())
    sign_in_by_form(tab, "admin", "a-password")

    tab.click("Manage")
    for column in 1..=3 { tab.click("Add a desk at row 1, column {column}") }

    tab.click("People")
    tab.click("Invite someone")
    tab.type("Their name", "Bo")
    tab.type("Their email", "bo@example.com")
    tab.click("Invite")

    tab.click("Teams")
    tab.type("New team", "Design")
    tab.click("Add team")
    for name in ["Admin", "Bo"] {
      tab.type("People in Design", name)
      tab.click(css("[role=option]"))
    }

    book_next_monday(tab)

    tab.visit("/reset#{mailed_code("bo", since)}")
    tab.type("Password", "try-these-desks")
    tab.click("Set password")
    tab.click("Sign in with it")
    sign_in_by_form(tab, "bo", "try-these-desks")

    book_next_monday(tab)
    tab.click("Monday")
    expect tab.texts(css(".desk.taken b")) == ["Admin", "You"] and tab.is_visible("Next to Admin")
  })
}
