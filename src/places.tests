import test_tabs { css }
import server/scenarios { TestClient }
import ./households { founder }
import ./invitations { housemate }
import ./main { play }
import ./runs { elm_street }

with scenarios

pub fn add_place(head: TestClient, name: Str) -> Text {
  head.send(Server.places.add(PlaceDetails { name }))
}

pub fn place_named(member: TestClient, name: Str) -> Place {
  member.send(Server.places.list()).first_where(place => place.details.name == name) else never
}

test "the organizer adds, edits and removes places, which are listed by name" with test_tabs {
  play(() => {
    tab = founder("Ann").open_tab("/places")
    for name in ["Post Office", "bakery", "Épicerie"] {
      tab.click("Add a place")
      tab.type("Name", name)
      tab.click("Add")
    }

    expect tab.texts(css(".places strong")) == ["bakery", "Épicerie", "Post Office"]
    tab.click("Options for Post Office")
    tab.click("Edit")
    tab.type("Good to know", "Closes at 5")
    tab.click("Save")
    expect tab.is_visible("Closes at 5")

    tab.click("Options for bakery")
    tab.click("Remove")
    tab.click("Remove")
    expect tab.texts(css(".places strong")) == ["Épicerie", "Post Office"]
  })
}

test "two places can't share a name, however it's typed" with test_tabs {
  play(() => {
    ann = founder("Ann")
    _ = add_place(ann, "Library")
    tab = ann.open_tab("/places")
    tab.click("Add a place")
    tab.type("Name", " LIBRARY")
    tab.click("Add")
    expect tab.is_visible("Library is already on the list.")
    _ = add_place(founder("Mal"), "Library")
  })
}

test "a member sees the places, and can't change them" with test_tabs {
  play(() => {
    ann = founder("Ann")
    (bo, id) = (housemate(ann, "Bo"), add_place(ann, "Library"))
    tab = bo.open_tab("/places")
    expect tab.texts(css(".places strong")) == ["Library"]
    expect not tab.is_visible("Add a place") and not tab.is_visible("Options for Library")

    library = place_named(bo, "Library")
    renaming = Edit.of(library.details, PlaceDetails { name: "Arcade" })
    expect add_place(bo, "Arcade") fails e and e.message == "Only the organizer can add a place."
    expect bo.send(Server.places.update(id, renaming)) fails e and e.kind is :forbidden
    expect bo.send(Server.places.remove(Seen.of(library))) fails e and e.kind is :forbidden
  })
}

test "each place counts its errands, and links to them" with test_tabs {
  play(() => {
    ann = elm_street().ann
    _ = add_place(ann, "Zoo")
    tab = ann.open_tab("/places")
    expect tab.texts(css(".errand-count"))
      == ["2 errands", "1 errand", "2 errands", "2 errands", "No errands"]
    tab.click("1 errand")
    expect tab.texts(css(".errand strong")) == ["Books"]
  })
}
