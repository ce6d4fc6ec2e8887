// What has been done, and by whom. Any of it can be added to the list again.
import icons { Icon }
import locale
import extra/data_table { DataTable }
import ../../src/history
import ../../src/places
import ./errand_forms { NewErrandDialog, Prefill }
import ./layout { Shell }

view HistoryScreen() at "/done" in Shell {
  live past = await Server.history.recent()
  live all_places = await Server.places.list()
  live columns = [
    data_table.column("title", "Errand", cell_class: "wrap"),
    data_table.column("runner", "Done by", filter: true, cell_class: "wrap"),
    data_table.column("author", "For", filter: true, cell_class: "wrap"),
    data_table.column("done_at", "When"),
    data_table.actions_column("Add again", width: 140),
  ]
  live table = data_table.table(@past.errands, done => done.id, @columns, default_sort: "-done_at")
  var adding: Prefill? = none

  <title>"Done"</title>
  <header>
    <hgroup>
      <h1>"Done"</h1>
      <p>
        if @past.has_more {
          "The latest {@past.errands.size} errands that were done."
        } else {
          "Every errand that's been done."
        }
      </p>
    </hgroup>
  </header>
  <DataTable
    table={@table}
    label="Errands that are done"
    empty="Nothing yet. Errands are listed here when they're marked done, or a run ends."
  >
    view cell(done, field) {
      match field {
        "title" => <strong>{done.title}</strong>
        "done_at" => <span class="date">{locale.moment_date(done.done_at)}</span>
        "actions" => <button
          class="ghost small"
          aria-label="Add again: {done.title}"
          on.click={@adding = Prefill {
            title: done.title,
            note: done.note,
            place_ids: done.place_ids,
          }}
        >
          <Icon name={icons.rotate_ccw}/>"Add again"
        </button>
        else => "{@table.cell_text(done, field)}"
      }
    }
  </DataTable>
  if @adding is some(prefill) {
    <NewErrandDialog all_places={@all_places} prefill={prefill} on.close={@adding = none}/>
  }
}
