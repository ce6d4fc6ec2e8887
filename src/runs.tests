import calls { Edit }
import tasks
import server/scenarios
import ./errands { ErrandDetails, ListedErrand }
import ./helpers {
  add_place, claiming, elm_street, ending, head_out, listed, place_named, Street, who_has_what,
}
import ./main { play }
import ./outings
import ./places
import ./plan

with scenarios

test "an errand is on one run at a time, and is free again once its runner releases it" {
  play(() => {
    Street { ann, bo, cy, boots, lloyds, .. } = elm_street()
    head_out(bo, boots, ["Bandages"])
    expect head_out(cy, lloyds, ["Aspirin", "Bandages"]) fails e
      and e.message == "Bo has already claimed “Bandages”."
    releasing = Server.runs.release(listed(bo, "Bandages").errand.id)
    expect cy.send(releasing) fails e and e.message == "That errand isn't on your run."
    expect who_has_what(ann) == ["Bandages: Bo"]

    bo.send(releasing)
    head_out(cy, lloyds, ["Aspirin", "Bandages"])
    expect who_has_what(ann) == ["Aspirin: Cy", "Bandages: Cy"]
  })
}

test "of three people who claim the same errands at once, one gets them all" {
  play(() => {
    Street { ann, bo, cy, boots, .. } = elm_street()
    call = claiming(ann, ["Aspirin", "Bandages"])
    runners = [copy ann, bo, cy]
    for runner in runners { runner.send(Server.runs.set_stop(boots, true)) }
    replies = simulate(only: [], () => tasks.map_index(3, i => runners[i].post_call(call)))
    expect replies.count(reply => reply.contains("has already claimed")) == 2
    winner = ["Ann", "Bo", "Cy"][replies.find_where(reply => reply.status() == 200) else never]
    expect who_has_what(ann) == ["Aspirin: {winner}", "Bandages: {winner}"]
  })
}

test "if a place is removed just as someone plans to stop there, only one of the two happens" {
  play(() => {
    Street { ann, bo, .. } = elm_street()
    planning = bo.new_call(Server.runs.set_stop(add_place(ann, "Park"), true))
    removing = ann.new_call(Server.places.remove(Seen.of(place_named(ann, "Park"))))
    replies =
      simulate(only: [], () => tasks.map([copy planning, copy removing], call => call.send()))
    expect replies.count(reply => reply.status() == 200) == 1
    expect replies.all(reply => reply.status() < 500)
    expect bo.send(Server.plan.mine()).stops.is_empty() == (replies[1].status() == 200)
  })
}

test "nobody claims an errand that's off their route, or that has changed since they read it" {
  play(() => {
    Street { ann, bo, boots, .. } = elm_street()
    expect bo.send(claiming(bo, ["Milk"])) fails e and e.message.contains("any of your stops")
    expect head_out(bo, boots, ["Milk"]) fails e and e.message.contains("any of your stops")

    (call, aspirin) = (claiming(bo, ["Aspirin"]), listed(ann, "Aspirin").errand)
    change = Edit.of(aspirin.details, ErrandDetails { ..aspirin.details, note: "A crate" })
    _ = ann.send(Server.errands.update(aspirin.id, change))
    expect bo.send(call) fails e and e.code == "changed_elsewhere"
    ann.send(Server.errands.delete(Seen.of(listed(ann, "Aspirin").errand)))
    expect bo.send(call) fails e and e.message == "That errand has been done or deleted."
  })
}

test "dropping a stop releases just the runner's errands that no other stop covers" {
  play(() => {
    Street { bo, cy, boots, library, shop, .. } = elm_street()
    head_out(bo, boots, ["Aspirin", "Bandages"])
    head_out(bo, shop, ["Milk"])
    head_out(cy, library, ["Books"])
    bo.send(Server.runs.set_stop(boots, false))
    expect who_has_what(bo) == ["Bandages: Bo", "Milk: Bo", "Books: Cy"]
  })
}

test "moving a stop doesn't bring back one that was dropped, or a run that has ended" {
  play(() => {
    Street { bo, boots, shop, .. } = elm_street()
    for id in [boots, shop] { head_out(bo, id, []) }
    bo.send(Server.runs.set_stop(shop, false))
    expect bo.send(Server.runs.move_stop(shop, boots)) fails e
      and e.message == "That's no longer one of your stops."

    bo.send(ending(bo, "Bo"))
    expect bo.send(Server.runs.move_stop(boots, none)) fails e
      and e.message == "That run has already ended."
    expect bo.send(Server.outings.list()).is_empty()
  })
}

test "not even the organizer changes a claimed errand, or removes a planned stop" {
  play(() => {
    Street { ann, bo, shop, .. } = elm_street()
    head_out(bo, shop, ["Milk"])
    ListedErrand { errand: milk, may_change, .. } = listed(ann, "Milk")
    change = Edit.of(milk.details, ErrandDetails { ..milk.details, note: "Oat" })
    reason = "That errand is on Bo's run, so it can't be changed now."
    expect not may_change
    expect ann.send(Server.errands.update(milk.id, change)) fails e and e.message == reason
    expect ann.send(Server.errands.delete(Seen.of(milk))) fails e and e.message == reason

    head_out(bo, add_place(ann, "Park"), [])
    expect ann.send(Server.places.remove(Seen.of(place_named(ann, "Park")))) fails e
      and e.message.starts_with("Park is a stop on Bo's run.")
  })
}
