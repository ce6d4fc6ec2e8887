import test_tabs { css, open_tab }
import server/scenarios { TestClient, anonymous }
import ./account { join_by_form, joined }
import ./main { play }

with scenarios

// Returns someone who has just created an account and started a household.
pub fn founder(name: Str) -> TestClient {
  client = joined(name)
  client.send(Server.households.start("{name}'s house"))
  client
}

test "a newcomer starts a household, and is its organizer" with test_tabs {
  play(() => {
    tab = open_tab("/household")
    join_by_form(tab, "Ann")
    tab.type("Household name", "Elm Street")
    tab.click("Start the household")
    expect tab.texts(css("h1")) == ["Elm Street"]
    expect tab.texts(css(".people .name")) == ["Ann (you)"] and tab.is_visible("Organizer")
  })
}

test "nobody starts a second household, and only a member sees one" {
  play(() => {
    expect founder("Ann").send(Server.households.start("Another")) fails e
      and e.message == "You're already in a household."
    expect joined("Mal").send(Server.households.mine()) fails e and e.kind is :forbidden
    expect anonymous().send(Server.households.mine()) fails e and e.kind is :signed_out
  })
}
