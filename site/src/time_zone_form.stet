// Where the organizer chooses the household's time zone.
import editing { Draft }
import text_search
import tzdata
import widgets/combobox
import ../../src/households

// As a constant, this brings just the names into the page, and not the zones' rules.
const zone_names: List<Text> = tzdata.names()

pub view TimeZoneForm(time_zone: Text) {
  var draft = Draft.of(time_zone)
  live matching =
    zone_names.filter(name => text_search.contains(spaced(name), spaced(@draft.text())))

  <form
    class="row short-form"
    edits={edit @draft}
    key={1}
    on.submit={await Server.households.set_time_zone(form)}
  >
    <div>
      <combobox.Combobox
        aria-label="Time zone"
        form-part={edit @draft}
        text={@draft.text()}
        options={@matching}
        no_options="No such zone. Try a large city near you."
        on.input={@draft.set(value)}
        on.pick={@draft.set(value)}
      >
        view row(name) { {name} }
      </combobox.Combobox>
    </div>
    <button>"Change zone"</button>
  </form>
}

// So that "los angeles" finds America/Los_Angeles.
fn spaced(name: Str) -> Text { name.replace("_", " ") }
