// What someone sees if they have an account and no household.
import locale
import ../../src/households { HouseholdName }
import ./layout { Field }

pub view StartHousehold() {
  live may_start = Server.households.may_start()

  <h1>"Who do you share errands with?"</h1>
  if @may_start == false {
    <p class="card">
      "This account can't start a household here. Ask your household's organizer for an invitation link, and open it."
    </p>
  } else {
    <form class="card" key={1} on.submit={await start(form)}>
      <p>
        "Start a household, and you'll be its organizer. You keep its list of places, and invite the others."
      </p>
      <Field
        label="Household name"
        name="name"
        required
        placeholder="14 Elm Street"
        autocomplete="off"
      />
      <button class="primary">"Start the household"</button>
    </form>
    <p class="muted">
      "Has someone already started yours? Ask them for an invitation link, and open it."
    </p>
  }
}

fn start(name: HouseholdName) { await Server.households.start(name, locale.zone_name()) }
