import test_tabs { css }
import server/scenarios { wait }
import ./helpers {
  add_place, all_week, elm_street, founder, housemate, place_named, rename_place, set_hours, Street,
}
import ./main { play }

with scenarios

test "the organizer adds, edits and removes places, which are listed by name" with test_tabs {
  play(() => {
    tab = founder("Ann").open_tab("/places")
    for name in ["Post Office", "bakery", "Épicerie"] {
      tab.click("Add a place")
      tab.type("Name", name)
      tab.click("Add")
    }

    expect tab.texts(css(".places strong")) == ["bakery", "Épicerie", "Post Office"]
    tab.click("Options for Post Office")
    tab.click("Edit")
    tab.type("Good to know", "Closes at 5")
    tab.click("Save")
    expect tab.is_visible("Closes at 5")

    tab.click("Options for bakery")
    tab.click("Remove")
    tab.click("Remove")
    expect tab.texts(css(".places strong")) == ["Épicerie", "Post Office"]
  })
}

test "two places can't share a name, however it's typed" with test_tabs {
  play(() => {
    ann = founder("Ann")
    _ = add_place(ann, "Library")
    tab = ann.open_tab("/places")
    tab.click("Add a place")
    tab.type("Name", " LIBRARY")
    tab.click("Add")
    expect tab.is_visible("Library is already on the list.")
    _ = add_place(founder("Mal"), "Library")
  })
}

test "other spacing doesn't make a new name for a place" {
  play(() => {
    ann = founder("Ann")
    for name in ["Post Office", "Boots"] { _ = add_place(ann, name) }
    reason = "Post Office is already on the list."
    for name in [
      "Post  Office",
      "Post\u{a0}Office",
      "Post\tOffice",
      "Post\u{200b} Office",
      "Post Office\u{200b}",
    ] {
      expect add_place(ann, name) fails e and e.message == reason
      expect rename_place(ann, "Boots", name) fails e and e.message == reason
    }

    for name in ["PostOffice", "Post Office 2"] { _ = add_place(ann, name) }
    rename_place(ann, "Post Office", "POST OFFICE")
    expect ann.send(Server.places.list()).map(it => it.details.name)
      == ["Boots", "POST OFFICE", "Post Office 2", "PostOffice"]
  })
}

test "a member sees the places, and can't change them" with test_tabs {
  play(() => {
    ann = founder("Ann")
    (bo, id) = (housemate(ann, "Bo"), add_place(ann, "Library"))
    tab = bo.open_tab("/places")
    expect tab.texts(css(".places strong")) == ["Library"]
    expect not tab.is_visible("Add a place") and not tab.is_visible("Options for Library")

    library = place_named(bo, "Library")
    renaming = Edit.of(library.details, PlaceDetails { name: "Arcade" })
    expect add_place(bo, "Arcade") fails e and e.message == "Only the organizer can add a place."
    expect bo.send(Server.places.update(id, renaming)) fails e and e.kind is :forbidden
    expect set_hours(bo, "Library", all_week("10:00", "17:00")) fails e and e.kind is :forbidden
    expect bo.send(Server.places.remove(Seen.of(library))) fails e and e.kind is :forbidden
  })
}

test "each place counts its errands, and links to them" with test_tabs {
  play(() => {
    ann = elm_street().ann
    _ = add_place(ann, "Zoo")
    tab = ann.open_tab("/places")
    expect tab.texts(css(".errand-count"))
      == ["2 errands", "1 errand", "2 errands", "2 errands", "No errands"]
    tab.click("1 errand")
    expect tab.texts(css(".errand strong")) == ["Books"]
  })
}

test "the organizer fills a week with one set of times, which every member sees" with test_tabs {
  play(() => {
    Street { ann, bo, .. } = elm_street()
    (tab, phone) = (ann.open_tab("/places"), bo.open_tab("/places"))
    for target in ["Options for Library", "Edit", "It has opening hours", "Friday"] {
      tab.click(target)
    }

    tab.type("Opens on Monday", "10:00")
    tab.click("Use Monday's times all week")
    tab.click("Tuesday")
    tab.type("Opens on Sunday", "0:00")
    tab.type("Closes on Sunday", "24:00")
    tab.click("Save")
    wait(2s)
    expect phone.texts(css(".hours > *"))
      == ["Mon", "10:00–17:00", "Tue", "Closed", "Wed–Sat", "10:00–17:00", "Sun", "00:00–24:00"]

    for target in [
      "Options for Library",
      "Edit",
      "Monday",
      "Use Wednesday's times all week",
      "Save",
    ] {
      tab.click(target)
    }

    expect tab.texts(css(".hours > *")) == ["Mon–Sun", "10:00–17:00"]

    for target in ["Options for Library", "Edit", "It has opening hours", "Save"] {
      tab.click(target)
    }

    expect place_named(bo, "Library").details.hours is none
  })
}

test "a day's closing time is after its opening time, and no later than 24:00" with test_tabs {
  play(() => {
    (opens, closes, reason) = each(
      ("17:00", "10:00", "has to be later"),
      ("10:00", "10:00", "has to be later"),
      ("10:00", "24:01", "from 00:00 to 24:00"),
    )

    ann = founder("Ann")
    tab = ann.open_tab("/places")
    tab.click("Add a place")
    tab.type("Name", "Library")
    tab.click("It has opening hours")
    tab.type("Opens on Friday", opens)
    tab.type("Closes on Friday", closes)
    tab.click("Add")
    expect tab.has_text(css(".week .field-error"), reason)
    expect ann.send(Server.places.list()).is_empty()
  })
}
