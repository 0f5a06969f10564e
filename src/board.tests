import test_tabs { open_tab }
import server/scenarios { anonymous }
import ./account { join_by_form }
import ./main { play }

test "a visitor is asked to sign in, and a sign-out clears every tab" with scenarios, test_tabs {
  play(() => {
    expect anonymous().send(Server.board.standings()) fails e and e.kind is :signed_out
    tab = open_tab("/")
    join_by_form(tab, "ann")
    expect tab.is_visible("You're not on a crew yet")
    open_tab("/").click("Sign out")
    expect tab.is_visible("Sign in") and not tab.is_visible("You're not on a crew yet")
  })
}
