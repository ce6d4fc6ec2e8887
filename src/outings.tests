import calls { ExportCall }
import server/scenarios { TestClient, kill, start, wait }
import ./errands { listed, open_titles }
import ./main { play }
import ./runs { elm_street, head_out, Street, who_has_what }

with scenarios

pub fn tick_off(runner: TestClient, title: Str) {
  runner.send(Server.runs.set_done(listed(runner, title).errand.id, true))
}

// The call that ends someone's run, as `viewer` sees it now.
pub fn ending(viewer: TestClient, runner: Str) -> ExportCall<()> {
  outing = viewer.send(Server.outings.list()).first_where(it => it.runner == runner) else never
  Server.outings.finish(Seen.of(outing.tally))
}

test "coming back clears what was ticked off, releases the rest, and leaves other runs alone" {
  play(() => {
    Street { ann, bo, cy, boots, library, .. } = elm_street()
    head_out(bo, boots, ["Aspirin", "Bandages"])
    head_out(cy, library, ["Books"])
    tick_off(bo, "Aspirin")
    tick_off(cy, "Books")
    kill()
    start([])
    bo.send(ending(bo, "Bo"))
    expect open_titles(ann) == ["Bandages", "Milk", "Books"] and who_has_what(ann) == ["Books: Cy"]
    expect ann.send(Server.outings.list()).map(outing => outing.runner) == ["Cy"]
  })
}

test "only the runner ticks an errand off, and only they or the organizer end the run" {
  play(() => {
    Street { ann, bo, cy, shop, .. } = elm_street()
    head_out(bo, shop, ["Milk", "Bandages"])
    expect tick_off(ann, "Milk") fails e and e.message == "That errand isn't on your run."
    expect tick_off(bo, "Books") fails e and e.message == "That errand isn't on your run."
    tick_off(bo, "Milk")
    expect cy.send(ending(cy, "Bo")) fails e and e.kind is :forbidden

    late = ending(bo, "Bo")
    ann.send(ending(ann, "Bo"))
    expect open_titles(ann) == ["Aspirin", "Bandages", "Books"] and who_has_what(ann).is_empty()
    expect bo.send(late) fails e and e.message == "That run has already ended."
  })
}

test "a tick isn't lost by releasing its errand or dropping its stop" {
  play(() => {
    Street { bo, shop, .. } = elm_street()
    head_out(bo, shop, ["Bandages", "Milk"])
    tick_off(bo, "Milk")
    expect bo.send(Server.runs.release(listed(bo, "Milk").errand.id)) fails e
      and e.message.contains("Untick it")
    expect bo.send(Server.runs.set_stop(shop, false)) fails e and e.message.contains("“Milk”")
    expect who_has_what(bo) == ["Bandages: Bo", "Milk: Bo"]
  })
}

test "a screen that's out of date can't end a run that has grown, or a later one" {
  play(() => {
    Street { bo, shop, .. } = elm_street()
    head_out(bo, shop, ["Milk"])
    stale = ending(bo, "Bo")
    head_out(bo, shop, ["Bandages"])
    expect bo.send(stale) fails e and e.code == "changed_elsewhere"

    bo.send(ending(bo, "Bo"))
    wait(1m)
    head_out(bo, shop, ["Milk"])
    expect bo.send(stale) fails e and e.code == "changed_elsewhere"
  })
}
