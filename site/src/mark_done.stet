// The question that's asked before an errand is marked done from the list.
import calls
import widgets/dialog
import widgets/toasts
import ../../src/errands { ListedErrand, Version }
import ./due_dates { calendar_name }

// `listed` is the errand as it was when its button was pressed. This isn't a `dialog.confirm`,
// which is withdrawn when that button's row moves, even if the errand has only become ready.
pub view MarkDoneDialog(listed: ListedErrand, on.close) {
  live title = listed.errand.details.title
  live question = "Mark “{@title}” as done?"

  <dialog.AlertDialog aria-label={@question} on.close={on.close()}>
    <form
      on.submit={
        mark_done(@title, Version { id: listed.errand.id, revision: listed.revision })
        on.close()
      }
    >
      <h2>{@question}</h2>
      <p class="muted">"This can't be taken back."</p>
      <footer>
        <button type="button" on.click={on.close()}>"Cancel"</button>
        <button class="primary">"Mark as done"</button>
      </footer>
    </form>
  </dialog.AlertDialog>
}

// This outlasts the dialog, so that the list can be used while a slow call is saved.
action mark_done(title: Text, asked_about: Version) {
  overlap if running

  // allow(unchecked-edit): no refresh changes the version that the question was about.
  next_due = await Server.errands.mark_done(calls.Seen.of(asked_about))
  again = if next_due is some(day) { " It's next due {calendar_name(day)}." } else { "" }
  toasts.show("“{title}” is done.{again}", kind: :success)
}
