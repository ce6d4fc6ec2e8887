// Where the organizer makes invitation links, and withdraws those that haven't been used.
import browser { window }
import icons { Icon }
import locale
import widgets/toasts
import ../../share/invitation_code
import ../../src/invitations { GuestName, Invitation }

data NewLink { key id: Text, guest_name: Text, address: Text }

pub view Invitations() {
  live unused = Server.invitations.list()
  var links: List<NewLink> = []

  fn invite(guest_name: GuestName) {
    code = await Server.invitations.create(guest_name)

    // A browser doesn't send what follows the # to any server, so the code stays out of logs.
    address: Text = "{window.location.origin}/join#{code}"
    @links.push(NewLink { id: invitation_code.id_for(code), guest_name, address })
  }

  <section>
    <h2>"Invite someone"</h2>
    <form
      class="row short-form"
      key={1}
      on.submit={
        await invite(form)
        form.reset()
      }
    >
      <div>
        <input
          name="guest_name"
          aria-label="Their name"
          placeholder="Their name"
          required
          autocomplete="off"
        />
      </div>
      <button class="primary">"Make a link"</button>
    </form>
    // A link can't be shown again, so it's only hidden once it's known to have gone.
    for link in @links if @unused?.any(invitation => invitation.id == link.id) != false {
      <LinkToSend link={link}/>
    }
    if @unused is some(unused) and not unused.is_empty() {
      <ul class="list panel invitations">
        for invitation in unused { <InvitationRow invitation={invitation}/> }
      </ul>
    }
  </section>
}

view LinkToSend(link: NewLink) {
  fn copy_link() {
    if await Clipboard.write(link.address) {
      toasts.show("The link is copied.", kind: :success)
    } else {
      toasts.show(
        "Your browser wouldn't copy it. Select the link and copy it by hand.",
        kind: :error,
      )
    }
  }

  <div class="slip stack" role="status">
    <p>
      "Send this link to {link.guest_name}. It works once, for a week, and won't be shown again."
    </p>
    <code class="invitation-link">{link.address}</code>
    <p>
      <button on.click={await copy_link()}><Icon name={icons.clipboard}/>"Copy the link"</button>
    </p>
  </div>
}

view InvitationRow(invitation: Invitation) {
  <li>
    <Icon name={icons.mail}/>
    <div>
      {invitation.guest_name}
      <small>
        if invitation.is_expired {
          "Expired"
        } else {
          "Valid until " <span class="date">{locale.date_time(invitation.expires)}</span>
        }
      </small>
    </div>
    <button
      class="ghost small"
      aria-label="Withdraw the invitation to {invitation.guest_name}"
      on.click={await Server.invitations.withdraw(invitation.id)}
    >
      "Withdraw"
    </button>
  </li>
}
