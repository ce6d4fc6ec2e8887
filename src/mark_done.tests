// Marking an errand done from the list, with no need for a run.
import calls { ExportCall, Seen }
import time { Date }
import server/scenarios { TestClient, anonymous }
import ./errands { add_errand, change_details, day, ErrandDetails, listed, open_titles, Version }
import ./history
import ./households { everything_shown, founder, leaving }
import ./main { play }
import ./outings { ending, tick_off }
import ./repeats { Repeat }
import ./runs { elm_street, head_out, Street, who_has_what }

with scenarios

// The call that marks an errand done, as `viewer` sees it now.
pub fn marking_done(viewer: TestClient, title: Str) -> ExportCall<Date?> {
  found = listed(viewer, title)
  Server.errands.mark_done(Seen.of(Version { id: found.errand.id, revision: found.revision }))
}

fn records(member: TestClient) -> List<Text> {
  member.send(Server.history.recent()).errands
    .map(done => "{done.title} for {done.author} by {done.runner}")
}

fn make_milk_repeat(ann: TestClient, repeat: Repeat, due: Date) {
  change_details(ann, "Milk", details => { (details.repeat, details.due) = (repeat, due) })
}

test "any member marks an errand done, which is recorded at once in their name" {
  play(() => {
    Street { ann, bo, .. } = elm_street()
    (call, before) = (marking_done(bo, "Milk"), Clock.now())
    expect bo.send(call) is none
    expect before <= ann.send(Server.history.recent()).errands[0].done_at <= Clock.now()
    expect bo.send(call) fails e and e.message == "That errand has been done or deleted."
    expect records(ann) == ["Milk for Ann by Bo"]
    expect open_titles(ann) == ["Aspirin", "Bandages", "Books"]
    expect ann.send(Server.outings.list()).is_empty()
  })
}

test "no visitor, neighbor or former member marks an errand done" {
  play(() => {
    Street { ann, cy, .. } = elm_street()
    call = marking_done(cy, "Milk")
    cy.send(leaving(cy))
    untouched = everything_shown(ann)
    expect anonymous().send(call) fails e and e.kind is :signed_out
    expect founder("Mal").send(call) fails e and e.kind is :not_found
    expect cy.send(call) fails e and e.kind is :forbidden
    expect everything_shown(ann) == untouched and open_titles(ann).has("Milk")
  })
}

test "not even the organizer marks an errand done while it's on someone else's run" {
  play(() => {
    Street { ann, bo, cy, shop, .. } = elm_street()
    call = marking_done(cy, "Milk")
    head_out(bo, shop, ["Milk"])
    if each(false, true) { tick_off(bo, "Milk") }
    untouched = everything_shown(bo)
    for member in [ann, cy] {
      expect not listed(member, "Milk").may_mark_done
      expect member.send(call) fails e
        and e.message == "That errand is on Bo's run, so only they can mark it done."
    }

    expect everything_shown(bo) == untouched
  })
}

test "a runner marks their own errand done, and their run goes on without it" {
  play(() => {
    Street { ann, bo, shop, .. } = elm_street()
    make_milk_repeat(ann, each(Repeat.once, :weekly), day(0))
    head_out(bo, shop, ["Bandages", "Milk"])
    tick_off(bo, "Bandages")
    if each(false, true) { tick_off(bo, "Milk") }
    expect listed(bo, "Milk").may_mark_done
    _ = bo.send(marking_done(bo, "Milk"))
    expect records(ann) == ["Milk for Ann by Bo"] and who_has_what(ann) == ["Bandages: Bo"]
    expect ann.send(Server.outings.list()).map(outing => outing.stop_ids) == [[shop]]

    bo.send(ending(bo, "Bo"))
    expect records(ann) == ["Bandages for Ann by Bo", "Milk for Ann by Bo"]
  })
}

test "an errand that's been edited or done since isn't recorded, even if it looks the same again" {
  play(() => {
    Street { ann, bo, cy, shop, .. } = elm_street()
    make_milk_repeat(ann, :weekly, day(0))
    (stale, as_asked) = (marking_done(cy, "Milk"), listed(cy, "Milk").errand.details)
    match each("edited", "marked", "fetched") {
      "edited" => change_details(ann, "Milk", details => { details.note = "Oat" })
      "marked" => { _ = bo.send(marking_done(bo, "Milk")) }
      else => {
        head_out(bo, shop, ["Milk"])
        tick_off(bo, "Milk")
        bo.send(ending(bo, "Bo"))
      }
    }

    if each(false, true) {
      change_details(ann, "Milk", details => { details = as_asked })
    }

    untouched = everything_shown(ann)
    expect cy.send(stale) fails e and e.code == "changed_elsewhere"
    expect everything_shown(ann) == untouched
  })
}

test "a repeat on the calendar's last day comes back, and one question records it only once" {
  play(() => {
    Street { ann, bo, .. } = elm_street()
    make_milk_repeat(ann, :weekly, repeats.last_day)
    for _ in 0..2 {
      call = marking_done(bo, "Milk")
      expect bo.send(call) == repeats.last_day
      expect bo.send(call) fails e and e.code == "changed_elsewhere"
    }

    expect records(ann).size == 2
  })
}
