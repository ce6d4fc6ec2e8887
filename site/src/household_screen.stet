// Who is in the household.
import avatar { Avatar }
import calls
import editing { Draft }
import icons { Icon }
import widgets/dialog
import widgets/menus
import ../../src/households { Household, HouseholdName, Person }
import ./invitations_section { Invitations }
import ./layout { Shell }
import ./time_zone_form { TimeZoneForm }

view HouseholdScreen() at "/household" in Shell {
  live household = await Server.households.mine()
  live time_zone = await Server.households.time_zone()

  <title>"Household"</title>
  <header>
    <hgroup>
      <h1>{@household.name}</h1>
      <p>"Everyone here sees the same errands, and can claim them."</p>
    </hgroup>
  </header>
  <ul class="list panel people">
    for person in @household.people {
      <PersonRow person={person} may_manage={@household.may_manage}/>
    }
  </ul>
  if @household.may_manage { <Invitations/> }
  <section>
    <h2>"Settings"</h2>
    if @household.may_manage { <RenameForm name={@household.name}/> }
    <p class="time-zone">
      "The household's time zone is " <strong>{@time_zone}</strong>
      ". A repeating errand goes by the date there."
    </p>
    if @household.may_manage { <TimeZoneForm time_zone={@time_zone}/> }
    <WayOut household={@household}/>
  </section>
}

view PersonRow(person: Person, may_manage: Bool) {
  action hand_over() {
    skip if running

    detail = "You'll be an ordinary member, and your unused invitations will stop working."
    if await dialog.confirm(
      "Make {person.name} the organizer?",
      detail: detail,
      accept: "Hand over",
    ) {
      await Server.households.hand_over(person.id)
    }
  }

  action remove() {
    skip if running

    detail = "If they're on a run, it ends. The errands that they added stay on the list. Your unused invitations will stop working."
    if await dialog.confirm(
      "Remove {person.name}?",
      detail: detail,
      accept: "Remove",
      is_destructive: true,
    ) {
      await Server.households.remove_person(person.id)
    }
  }

  <li>
    <Avatar name={person.name}/>
    <div class="name">
      {person.name} if person.is_me { " (you)" }
    </div>
    if person.is_organizer { <span class="badge primary">"Organizer"</span> }
    if may_manage and not person.is_me {
      <menus.Menu aria-label="Options for {person.name}" class="ghost icon">
        view label() { <Icon name={icons.ellipsis}/> }
        <menus.MenuItem on.click={hand_over()}>"Make organizer"</menus.MenuItem>
        <menus.MenuItem on.click={remove()}>"Remove"</menus.MenuItem>
      </menus.Menu>
    }
  </li>
}

view RenameForm(name: HouseholdName) {
  var draft = Draft.of(name)

  <form
    class="row short-form"
    edits={edit @draft}
    key={1}
    on.submit={await Server.households.rename(form)}
  >
    <div><input aria-label="Household name" value={edit @draft} required/></div>
    <button>"Rename"</button>
  </form>
}

view WayOut(household: Household) {
  live decision = calls.deciding_on(household)

  fn leave() {
    detail = "If you're on a run, it ends. You'll need a new invitation to come back."
    if await dialog.confirm(
      "Leave {household.name}?",
      detail: detail,
      accept: "Leave",
      is_destructive: true,
    ) {
      await Server.households.leave(@decision.seen)
    }
  }

  fn close() {
    detail = "Its places, errands and history will be deleted for good."
    if await dialog.confirm(
      "Close {household.name}?",
      detail: detail,
      accept: "Delete everything",
      is_destructive: true,
    ) {
      await Server.households.close(@decision.seen)
    }
  }

  if not household.may_manage {
    <p><button on.click={await leave()}>"Leave the household"</button></p>
  } else if household.people.size == 1 {
    <p><button on.click={await close()}>"Close the household"</button></p>
  } else {
    <p class="muted">"To leave, first make someone else the organizer."</p>
  }
}
