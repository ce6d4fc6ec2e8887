// The server starts on data folders that earlier releases saved.
import calls { Seen }
import server/scenarios { TestClient, anonymous, kill, start, wait }
import ./account { reset_password, signed_in }
import ./errands
import ./helpers {
  all_week, date, done_by_whom, due_and_ready, ending, fetch, listed, marking_done, open_titles,
  place_named, rename_place, set_hours, wait_until, who_has_what,
}
import ./households
import ./invitations
import ./main { play_on }
import ./places
import ./plan

with scenarios

fn play_on_data(folder: [(Str, [u8])], scene: fn()) {
  paths: List<Text> = folder.map(((name, _)) => "data/{name}")
  play_on(List.filled_by(folder.size, i => (paths[i][..], folder[i].1)), scene)
}

// A scene's quick hashes don't match the saved passwords.
fn back_in(name: Str) -> TestClient {
  reset_password(anonymous(), name, "a-password")
  signed_in(name)
}

// The first release's built server wrote this in January 2027, with no time zones or chosen days.
// Ann organizes Elm Street and has invited Cy. Bo has fetched stamps, and is out again, with Milk
// ticked off and Tea still to get.
const first_release = embed "../test/first_release/"

test "old data is all there, in UTC, and a monthly errand takes its due date's day" {
  play_on_data(first_release, () => {
    (ann, bo) = (back_in("Ann"), back_in("Bo"))
    household = ann.send(Server.households.mine())
    expect household.name == "Elm Street" and household.people.map(it => it.name) == ["Ann", "Bo"]
    expect ann.send(Server.households.time_zone()) == "UTC"
    expect ann.send(Server.invitations.list()).map(it => it.guest_name) == ["Cy"]
    expect open_titles(ann) == ["Milk", "Tea", "Rent"] and done_by_whom(ann) == ["Stamps: Bo"]
    expect who_has_what(ann) == ["Milk: Bo", "Tea: Bo"]

    (bank, due) = (place_named(ann, "Bank").id, date("2029-02-28"))
    rent = errands.ErrandDetails {
      title: "Rent",
      note: "Cash",
      due,
      repeat: :monthly,
      place_ids: [bank],
    }

    expect listed(ann, "Rent").errand.details == rent and listed(ann, "Rent").author == "Ann"

    bo.send(ending(bo, "Bo"))
    expect open_titles(ann) == ["Tea", "Rent"] and done_by_whom(ann) == ["Milk: Bo", "Stamps: Bo"]

    kill()
    start([])
    wait_until(due.start_of_day() + 12h, jumps: 3)
    later = signed_in("Ann")
    fetch(later, bank, "Rent")
    expect due_and_ready(later, "Rent") == "due 2029-03-28, ready 2029-03-26"
  })
}

// The second release, which had no ready dates or hours, wrote this for much the same household.
// Here Milk is weekly, and Bo has also paid the rent that was due on January 31, 2029.
const second_release = embed "../test/second_release/"

test "old errands are ready, old places are open, and a repeat comes back 2 days before" {
  play_on_data(second_release, () => {
    (ann, bo) = (back_in("Ann"), back_in("Bo"))
    expect ann.send(Server.households.mine()).people.map(it => it.name) == ["Ann", "Bo"]
    expect ann.send(Server.invitations.list()).map(it => it.guest_name) == ["Cy"]
    expect open_titles(ann) == ["Milk", "Tea", "Rent"]
    expect done_by_whom(ann) == ["Rent: Bo", "Stamps: Bo"]
    expect who_has_what(ann) == ["Milk: Bo", "Tea: Bo"]
    expect place_named(ann, "Shop").details.note == "Park behind"
    expect ann.send(Server.errands.list())
      .all(it => it.is_ready and it.errand.details.ready_from is none)
    expect bo.send(Server.plan.mine()).choices.map(it => it.opening) == [:always_open, :always_open]

    wait(24h * 7, jumps: 3)
    bo.send(ending(bo, "Bo"))
    kill()
    start([])
    expect due_and_ready(ann, "Milk") == "due 2027-03-15, ready 2027-03-13"
    expect done_by_whom(ann) == ["Milk: Bo", "Rent: Bo", "Stamps: Bo"]

    fetch(ann, place_named(ann, "Bank").id, "Rent")
    expect due_and_ready(ann, "Rent") == "due 2029-03-31, ready 2029-03-29"
  })
}

// The third release, whose errands had no revisions, wrote this. Milk is weekly, and comes back 3
// days before. Bo has fetched stamps, and is out again for Tea.
const third_release = embed "../test/third_release/"

test "errands that were saved with no revision can be marked done, once for each question" {
  play_on_data(third_release, () => {
    (ann, bo) = (back_in("Ann"), back_in("Bo"))
    expect due_and_ready(ann, "Milk") == "due 2027-03-01, ready 2027-02-26"
    expect done_by_whom(ann) == ["Stamps: Bo"] and who_has_what(ann) == ["Tea: Bo"]

    marking_milk = marking_done(ann, "Milk")
    _ = ann.send(marking_milk)
    _ = bo.send(marking_done(bo, "Tea"))
    kill()
    start([])
    expect bo.send(marking_milk) fails e and e.code == "changed_elsewhere"
    expect due_and_ready(ann, "Milk") == "due 2027-03-08, ready 2027-03-05"
    expect done_by_whom(ann) == ["Tea: Bo", "Milk: Ann", "Stamps: Bo"]
  })
}

// The fourth release let Ann list Post Office twice, with one space and with two. Stamps is at the
// first, and Parcel at the second.
const fourth_release = embed "../test/fourth_release/"

fn with_both_post_offices(scene: fn(TestClient)) {
  play_on_data(fourth_release, () => scene(back_in("Ann")))
}

test "two places that were saved with one name both stay, until one is renamed for good" {
  with_both_post_offices(ann => {
    expect listed(ann, "Stamps").errand.details.place_ids == [place_named(ann, "Post Office").id]
    expect listed(ann, "Parcel").errand.details.place_ids == [place_named(ann, "Post  Office").id]

    set_hours(ann, "Post  Office", all_week("09:00", "17:00"))
    rename_place(ann, "Post  Office", "Post Office, High Street")
    expect place_named(ann, "Post Office, High Street").details.hours == all_week("09:00", "17:00")
    expect rename_place(ann, "Post Office, High Street", "Post  Office") fails e
      and e.message == "Post Office is already on the list."
  })
}

test "either of such a pair can be edited or removed, but not given the other's spelling" {
  with_both_post_offices(ann => {
    (name, capitals, errand, other) = each(
      ("Post Office", "POST OFFICE", "Stamps", "Post  Office"),
      ("Post  Office", "POST  OFFICE", "Parcel", "Post Office"),
    )

    set_hours(ann, name, all_week("09:00", "17:00"))
    expect rename_place(ann, name, other) fails e and e.message.ends_with("already on the list.")
    rename_place(ann, name, capitals)

    _ = ann.send(marking_done(ann, errand))
    ann.send(Server.places.remove(Seen.of(place_named(ann, capitals))))
    expect ann.send(Server.places.list()).map(it => it.details.name) == [other]
  })
}
