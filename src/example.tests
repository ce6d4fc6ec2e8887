// The steps under "Try it" in README.md.
import test_tabs { css, open_tab, role }
import server/scenarios
import ./account { join_by_form }
import ./helpers { suggested }
import ./main { play }

test "a newcomer can follow the README's example to the end of a run" with scenarios, test_tabs {
  play(() => {
    tab = open_tab("/")
    join_by_form(tab, "Ann")
    tab.type("Household name", "Elm Street")
    tab.click("Start the household")

    tab.click("Places")
    for name in ["Shop", "Pharmacy", "Library"] {
      tab.click("Add a place")
      tab.type("Name", name)
      tab.click("Add")
    }

    tab.click("Errands")
    for (title, place) in [
      ("Milk", "Shop"),
      ("Aspirin", "Pharmacy"),
      ("Bandages", "Pharmacy"),
      ("Books", "Library"),
    ] {
      tab.click("Add an errand")
      tab.type("What needs doing?", title)
      tab.type("Where can it be done?", place)
      tab.click(role(:option, place))
      tab.click("Add")
    }

    tab.click("Your run")
    tab.click(role(:checkbox, "Shop"))
    expect suggested(tab) == ["Pharmacy", "would clear 2 more errands", "Aspirin", "Bandages"]
    for target in ["Add this stop: Pharmacy", "Claim all 3"] { tab.click(target) }

    for target in ["Done: Milk", "Done: Aspirin", "I'm back", "Finish the run"] {
      tab.click(target)
    }

    expect tab.is_visible("Your run is over. 2 done, 1 back on the list.")
    expect tab.texts(css(".errand strong")) == ["Bandages", "Books"]
    tab.click(role(:link, "Done"))
    expect tab.texts(css("tbody strong")).sorted() == ["Aspirin", "Milk"]
  })
}
