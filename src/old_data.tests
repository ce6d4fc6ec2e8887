// The server starts on a data folder that was saved before there were time zones or chosen days.
import time
import server/scenarios { TestClient, anonymous, as_user, checkpoint, kill, start, wait }
import ./account { mailed_code, signed_in }
import ./errands { listed, open_titles }
import ./main { play_on }
import ./outings { ending, tick_off }
import ./places { place_named }
import ./runs { head_out, who_has_what }
import ./history
import ./households
import ./invitations
import ./reset

with scenarios

// The first release's built server wrote these in January 2027. Ann organizes Elm Street and has
// invited Cy. Bo has fetched stamps, and is out again, with Milk ticked off and Tea still to get.
const first_log: [u8] = embed "../test/first_release/state.0"
const second_log: [u8] = embed "../test/first_release/state.1"

// A scene's quick hashes don't match the saved passwords.
fn back_in(name: Str) -> TestClient {
  since = checkpoint()
  anonymous().send(Server.reset.send_link("{name}@example.com"))
  anonymous().send(Server.reset.set_password(mailed_code(name, since), "a-password"))
  signed_in(name)
}

fn done_by_whom(member: TestClient) -> List<Text> {
  member.send(Server.history.recent()).errands.map(done => "{done.title}: {done.runner}")
}

test "old data is all there, in UTC, and a monthly errand takes its due date's day" {
  play_on([("data/state.0", first_log), ("data/state.1", second_log)], () => {
    (ann, bo) = (back_in("Ann"), back_in("Bo"))
    household = ann.send(Server.households.mine())
    expect household.name == "Elm Street" and household.people.map(it => it.name) == ["Ann", "Bo"]
    expect ann.send(Server.households.time_zone()) == "UTC"
    expect ann.send(Server.invitations.list()).map(it => it.guest_name) == ["Cy"]
    expect open_titles(ann) == ["Milk", "Tea", "Rent"] and done_by_whom(ann) == ["Stamps: Bo"]
    expect who_has_what(ann) == ["Milk: Bo", "Tea: Bo"]

    (bank, due) = (place_named(ann, "Bank").id, time.Date { year: 2029, month: 2, day: 28 })
    rent = errands.ErrandDetails {
      title: "Rent",
      note: "Cash",
      due,
      repeat: :monthly,
      place_ids: [bank],
    }

    expect listed(ann, "Rent").errand.details == rent and listed(ann, "Rent").author == "Ann"

    bo.send(ending(bo, "Bo"))
    expect open_titles(ann) == ["Tea", "Rent"] and done_by_whom(ann) == ["Milk: Bo", "Stamps: Bo"]

    kill()
    start([])
    wait(due.start_of_day() + 12h - Clock.now(), jumps: 3)
    later = signed_in("Ann")
    head_out(later, bank, ["Rent"])
    tick_off(later, "Rent")
    later.send(ending(later, "Ann"))
    expect "{listed(later, "Rent").errand.details.due}" == "2029-03-28"
  })
}
