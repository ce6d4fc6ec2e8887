// Ticking errands off, and ending one's own run.
import calls
import icons { Icon }
import router
import widgets/dialog
import widgets/toasts
import ../../src/errands { ListedErrand }
import ../../src/outings { Tally }
import ../../src/runs

// The box shows a tick at once, since the signal in a shop is often poor. If the tick can't be
// saved, it goes back.
pub fn is_ticked(listed: ListedErrand) -> Bool {
  saved = listed.runner?.has_done_it == true
  Server.runs.set_done.pending_for(listed.errand.id)?.is_done else saved
}

pub view TickBox(listed: ListedErrand) {
  <input
    type="checkbox"
    aria-label="Done: {listed.errand.details.title}"
    checked={is_ticked(listed)}
    on.change={Server.runs.set_done(listed.errand.id, checked)}
  />
}

pub view Progress(tally: Tally) {
  live done = tally.done_ids.size
  live claimed = tally.done_ids.size + tally.undone_ids.size

  <div class="tally">
    if @claimed == 0 {
      <span>"Nothing claimed yet"</span>
    } else {
      <span>"{@done} of {@claimed} done"</span>
      <progress aria-hidden="true" value={@done} max={@claimed}></progress>
    }
  </div>
}

// What ending the run would do.
pub fn outcome(tally: Tally) -> Text {
  "{tally.done_ids.size} done, {tally.undone_ids.size} back on the list."
}

pub view ComingBack(tally: Tally, claimed: [ListedErrand]) {
  var is_back = false

  <div class="card coming-back">
    <Progress tally={tally}/>
    <button class="primary" on.click={@is_back = true}><Icon name={icons.house}/>"I'm back"</button>
  </div>
  if @is_back {
    <FinishDialog tally={tally} claimed={claimed} on.close={@is_back = false}/>
  }
}

view FinishDialog(tally: Tally, claimed: [ListedErrand], on.close) {
  // The tally is behind the boxes until their ticks have been saved.
  live is_saving = not Server.runs.set_done.pending.is_empty()

  <dialog.Dialog aria-label="Finish your run" on.close={on.close()}>
    <form on.submit={await finish(tally)}>
      <h2>"Welcome back"</h2>
      if claimed.is_empty() {
        <p>"You haven't claimed any errands on this run."</p>
      } else {
        <p>"Tick off what got done. The rest is released for anyone to claim."</p>
        <ul class="list">
          for listed in claimed key listed.errand.id {
            <li>
              <label class="tick"><TickBox listed={listed}/>{listed.errand.details.title}</label>
            </li>
          }
        </ul>
        <p role="status" class="muted">{outcome(tally)}</p>
      }
      <footer>
        <button type="button" on.click={on.close()}>"Not yet"</button>
        <button class="primary" disabled={@is_saving}>"Finish the run"</button>
      </footer>
    </form>
  </dialog.Dialog>
}

fn finish(tally: Tally) {
  // allow(unchecked-edit): the runner changes the tally themselves, by the boxes in the dialog.
  await Server.outings.finish(calls.Seen.of(tally))
  toasts.show("Your run is over. {outcome(tally)}", kind: :success)
  router.push("/")
}
