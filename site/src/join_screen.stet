// The screen that an invitation's link opens. The link is /join#CODE.
import router
import ../../src/account
import ../../src/invitations
import ./layout { Doorstep }

view JoinScreen() at "/join" in Doorstep {
  // This is refused for a visitor, who so signs in first, and then comes back here.
  live name = await Server.account.my_name()
  live preview = Server.invitations.preview(router.fragment())

  <title>"Join a household"</title>
  <div class="slip stack">
    if @preview is some(preview) {
      <h1>"Join {preview.household_name}?"</h1>
      <p>
        "{preview.organizer_name} has invited you to share errands. You're signed in as {@name}."
      </p>
      <button
        class="primary"
        on.click={
          await Server.invitations.accept(router.fragment())
          router.replace("/")
        }
      >
        "Join the household"
      </button>
    } else if @preview.failure is some(error) {
      <h1>"That link didn't work"</h1>
      <p>{error.message}</p>
    }
  </div>
  <a href="/">"Not now"</a>
}
