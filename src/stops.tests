import test_tabs { open_tab }
import server/scenarios { anonymous }
import ./account { join_by_form }
import ./main { play }

with scenarios

test "a new contest has no stops, and a visitor can't ask for them" with test_tabs {
  play(() => {
    tab = open_tab("/")
    join_by_form(tab, "ama")
    expect tab.is_visible("There are no stops yet.")
    expect anonymous().send(Server.stops.list()) fails e and e.kind is :signed_out
  })
}

test "signing out clears every tab" with test_tabs {
  play(() => {
    tab = open_tab("/")
    join_by_form(tab, "ama")
    open_tab("/").click("Sign out")
    expect tab.is_visible("Sign in")
  })
}
