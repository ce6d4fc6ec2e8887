// The dialogs that add an errand and edit one.
import editing { Draft }
import text_search
import widgets/combobox
import widgets/dialog
import widgets/toasts
import ../../share/defaults { default_days_before }
import ../../src/errands { Errand, ErrandDetails }
import ../../src/places { Place }
import ../../src/repeats { Repeat }
import ./due_dates
import ./errand_text { repeat_label }
import ./layout { Field }

// What a new errand's form begins with.
pub data Prefill { title: Text = "", note: Text = "", place_ids: List<Text> = [] }

pub view NewErrandDialog(all_places: [Place], prefill: Prefill, on.close) {
  // The preset is worked out again as the form is drawn, where the clock can't be read. Keeping the
  // date here also stops it changing in a form that's open at midnight.
  var opened_on = due_dates.today()
  var draft = Draft<ErrandDetails>.blank().preset((edit new) => {
    new.due.set(@opened_on)
    editing.enter(edit new.title, prefill.title)
    editing.enter(edit new.note, prefill.note)
    for id in prefill.place_ids { new.place_ids.push(Draft.of(id)) }
  })

  <dialog.AlertDialog aria-label="New errand" on.close={on.close()}>
    <form
      edits={edit @draft}
      key={1}
      on.submit={
        await Server.errands.add(form)
        toasts.show("It's on the list.", kind: :success)
        on.close()
      }
    >
      <h2>"New errand"</h2>
      <ErrandFields errand={edit @draft} all_places={all_places}/>
      <footer>
        <button type="button" on.click={on.close()}>"Cancel"</button>
        <button class="primary">"Add"</button>
      </footer>
    </form>
  </dialog.AlertDialog>
}

pub view EditErrandDialog(errand: Errand, all_places: [Place], on.close) {
  var draft = Draft.of(errand.details)

  <dialog.AlertDialog aria-label="Edit errand" on.close={on.close()}>
    <form
      edits={edit @draft}
      key={errand.id}
      on.submit={
        await Server.errands.update(errand.id, form)
        on.close()
      }
    >
      <h2>"Edit errand"</h2>
      <ErrandFields errand={edit @draft} all_places={all_places}/>
      <footer>
        <button type="button" on.click={on.close()}>"Cancel"</button>
        <button class="primary">"Save"</button>
      </footer>
    </form>
  </dialog.AlertDialog>
}

table QuickDate | label: Str  | days_ahead: Int {
  today         | "Today"     | 0
  tomorrow      | "Tomorrow"  | 1
  next_week     | "In a week" | 7
}

view ErrandFields(edit errand: Draft<ErrandDetails>, all_places: [Place]) {
  var typed = ""
  live options =
    all_places.map(place => combobox.Option { value: place.id, label: place.details.name })
  live chosen = @errand.place_ids.map(id => option_for(id.text(), @options))

  // A field that's hidden would still stop the form.
  fn forget_invalid_days() {
    if @errand.repeat.value() == :once and @errand.days_before.value() is none {
      @errand.days_before.set(default_days_before)
    }
  }

  <Field
    label="What needs doing?"
    value={edit @errand.title}
    required
    autofocus
    autocomplete="off"
  />
  <div class="place-picker">
    <label for="errand-places">"Where can it be done?"</label>
    <combobox.MultiSelect
      id="errand-places"
      form-part={edit @errand.place_ids}
      chosen={@chosen}
      options={@options.filter(option => text_search.contains(option.label, @typed))}
      no_options="No such place. The organizer can add it."
      on.search={@typed = value}
      on.change={
        // The list may be empty for now, which `set` wouldn't take.
        @errand.place_ids.clear()
        for option in value { @errand.place_ids.push(Draft.of(option.value)) }
      }
    />
    <small class="muted">"Choose every place that would do, such as both pharmacies."</small>
  </div>
  <div class="due-picker">
    <Field label="Due" type="date" value={edit @errand.due} required/>
    <div class="segmented">
      for quick in QuickDate.all {
        <button
          type="button"
          aria-pressed={
            @errand.due.value().map(due => due_dates.days_until(due)) == quick.days_ahead
          }
          on.click={if due_dates.from_today(quick.days_ahead) is some(day) { @errand.due.set(day) }}
        >
          {quick.label}
        </button>
      }
    </div>
  </div>
  <div>
    <Field label="Ready from" type="date" value={edit @errand.ready_from}/>
    <small class="muted">"Leave it blank if it can be done any time."</small>
  </div>
  <label>
    "How often?"
    <select value={edit @errand.repeat} on.change={forget_invalid_days()}>
      for repeat in Repeat.all {
        <option value={repeat.name}>{repeat_label(repeat)}</option>
      }
    </select>
  </label>
  if @errand.repeat.value() != :once {
    <Field
      label="Comes back how many days before it's due?"
      inputmode="numeric"
      value={edit @errand.days_before}
      autocomplete="off"
    />
  }
  <Field
    label="Note"
    value={edit @errand.note}
    placeholder="A brand, a size, or where the ticket is"
    autocomplete="off"
  />
}

// The organizer may remove a chosen place while the form is open.
fn option_for(id: Str, options: [combobox.Option]) -> combobox.Option {
  options.first_where(option => option.value == id)
    else combobox.Option { value: id, label: "A removed place" }
}
