// Who is in the household.
import avatar { Avatar }
import ../../src/households { Person }
import ./invitations_section { Invitations }
import ./layout { Shell }

view HouseholdScreen() at "/household" in Shell {
  live household = await Server.households.mine()

  <title>"Household"</title>
  <header>
    <hgroup>
      <h1>{@household.name}</h1>
      <p>"Everyone here sees the same errands, and can claim them."</p>
    </hgroup>
  </header>
  <ul class="list panel people">
    for person in @household.people { <PersonRow person={person}/> }
  </ul>
  if @household.may_manage { <Invitations/> }
}

view PersonRow(person: Person) {
  <li>
    <Avatar name={person.name}/>
    <div class="name">
      {person.name} if person.is_me { " (you)" }
    </div>
    if person.is_organizer { <span class="badge primary">"Organizer"</span> }
  </li>
}
