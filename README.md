# While You Are Out

A household's shared errand list. Everyone adds errands, with a due date and the places where they could be done. Whoever is heading out ticks their stops, claims what's on the way, and is shown the one extra stop that would clear the most today, going by ready dates, opening hours and what they've turned down. Back home, they tick off what got done, and the rest is released. An errand that gets done in passing can be marked done straight from the list. [NOTES.md](NOTES.md) has the rules.

    stet run --watch    # serves it at http://127.0.0.1:8081, and needs Node 22.15 or later
    stet test           # with --scripts, it also runs the built server, which takes Python and Chromium
    stet prove

Create an account, with the code that `stet run` prints in place of mailing it. Then start a household, add a few places, and make invitation links on the Household screen.

To read the code, start at src/state.stet and src/rules.stet, which have the data and its rules, then src/access.stet and src/suggestion.stet. The screens are in site/src/.

## What's proved
Every proof takes Stet's store on trust, and that signing in found the right person. They leave out calls that panic, except that looking up a planned stop's place is proved not to. Of the page, it's only proved that its own code never overflows, indexes out of range or breaks a type's `where`.

No mutation can break these rules, and the server also checks them at every change (src/rules.stet).

- An errand is on at most one run, and never passes straight from one person's to another's. It isn't edited or deleted while it's there.
- A run has at least one stop. Its stops are on the household's list, and none comes twice. A new release checks this of the saved runs too, and won't start if it's false. The other rules only judge changes.
- You claim and tick off errands only for yourself. A claimed errand can be done at one of its runner's stops, so a run that has ended leaves nothing claimed. Nobody but the runner or the organizer frees it, except a housemate who ends the whole run when it's at least 24 hours old.
- A run's start time is when it began, and never changes.
- When a ticked errand leaves a run it's recorded as done. Any other record comes from a member marking one errand done, which is never on someone else's run, and starts no run, ends none and changes no stops.
- A record has the errand as it was, the time, and whoever had claimed it, or else whoever marked it done. It stays as it is until the household closes.
- An errand that's done leaves the list, unless it repeats. Then it always comes back, changed only in its two dates and its revision, and by the same rule whether it was ticked off or marked done. It's due on the next one after the household's own day, and short of the calendar's end, it isn't ready on that day. Finding that day from the time zone is only tested.
- An errand's revision rises each time that it's edited or done.
- No errand is saved with a ready date that's after its due date.
- A monthly errand's day is chosen from its date when it's added, given a new date or made monthly, and nothing else changes it.
- Apart from doing it, only its author or the organizer changes an errand. Its places are on the household's list.
- You say "Not today" only for yourself, and it's gone once you leave. Nobody else clears it, except the organizer by removing you or changing the time zone.
- A change to a place, to the time zone or to what someone has turned down never changes a run's stops, claims or ticks, except that whoever leaves loses their run too. That time passing changes none is only tested.
- Nobody outside a household changes its places, errands, runs or history, or what its members have turned down.
- Only the organizer changes the places, their hours or the household, invites people or removes others. The organizer is always a member, and a time zone that's saved is a known one.
- While the server has a list of founders, no other account starts a household, and nobody who is signed in changes the list. Reading it from FOUNDERS, how an address is matched, and that a founder is let through are only tested.
- Joining someone's household uses up an invitation that hasn't expired. One lasts a week, unless it's used or the organizer withdraws it. That only its code finds it is only tested.
- A household that's closed leaves no places, errands, runs, history, members, invitations or turned-down places behind. That's about the app's tables. The store keeps its replies to people's changes for a day, in case one is sent again.

These are proved of what the server answers:

- **The route** has your own stops, in your order. Each of the household's errands that they cover is listed exactly once, at the first stop that covers it and isn't closed for today, or the first if all are, and no other errand is (src/plan.stet).
- **The suggested stop** is the household's place that adds the most ready, unclaimed errands that your stops don't cover, where a stop that's closed for today covers nothing. A tie goes to the earliest due date among them, and it comes with just those errands. It's never a planned stop, closed for today, turned down by you today or one that adds nothing, and there's a suggestion whenever any other place would add something. The reply also says just when a closed or turned-down place would have added something. This proof and the route's run from the saved rows and the server's clock to the ids in the reply, and take the time zone library on trust. The names, hours and details beside those ids, the order of a stop's errands, the counts by each place, and a tie that goes by name are only tested.
- **No query tells you anything about another household.** Its reply or refusal is the same whatever the other households have saved (src/privacy.stet). The exception is an invitation's code, which shows its household's name and organizer until it expires. This covers the eleven queries that there are today, though of the one that says whether you may start a household, it covers just the function that decides. It leaves out the names on people's accounts, how long a reply takes, when the page is told to refresh, and the counter in each id.

These are proved of single functions:

- A repeating errand's next date is the first on its schedule that's after both its due date and the day that it was done, or 9999-12-31 if the calendar has none. A monthly schedule is the chosen day, or the last day of a month that's too short.
- Its ready date is the chosen number of days before that, or the day after it was done if that's later, and never after it's due.
- A place counts as closed for today just when it has hours, and it's a closed day or its closing time has come. Picking that day's hours out of the week is only tested.
- The step that decides who may end a run never refuses a member once it's 24 hours old.
- Changing the time zone changes no errand and no record.
- You can always tick off or untick an errand on your run, and release one that isn't ticked.
- The step that claims one errand never refuses a free one that's on your way. The checks before it, for a screen that's out of date, are only tested.
- Ticking or unticking a stop adds or drops just that one. The step that saves your stops releases nobody else's errands, and none that's ticked or that they still cover.
- "Start over" always clears all that you've turned down. That "Not today" is saved under today's date, and keeps today's others, is only tested.
- Marking an errand done makes just one record, of the errand that the request names, and changes no other errand or claim. The step that does it accepts just when the errand still has the request's revision, isn't on someone else's run, and has no record at that very moment. So the same request can't succeed twice. It replies with the due date that it saved. That the page sends the errand and revision that it asked about, and nothing on Cancel, is only tested.
- Finishing a run ends it, and leaves other people's runs alone. Handing over makes that person the organizer, and withdraws every invitation.
- Closing removes the household that the request names, and no other. Leaving takes out only the caller, and only from the household that's named. That the page names the one that it asked about is only tested.

## What's only tested
- That a mutation's reply or refusal gives away nothing about another household. Places, errands and history are private rows, which the compiler lets only src/access.stet and the rules open. src/access.tests tries all of the app's routes for leaks, as a neighbor, a visitor and someone who has left.
- That the other fair requests are accepted, and save just what was asked for. The rules only say who may make a change, so they'd let a slip delete the wrong errand or remove the wrong person for the organizer. src/model.tests compares the server with a plain model, while three people take generated steps with errands, runs, membership, the time zone, opening hours and "Not today". It has the same four places throughout, and adding or removing one has scenes of its own.
- Everything else on the page, such as what "Claim all" counts and that open screens follow the clock. Also the accounts and the limits, and that no request panics.
- That the three earlier releases' data still opens. src/old_data.tests starts on a folder that each saved.
- People acting at once, screens that are out of date, lost replies, crashes and restarts. Each race is tried in only a few orders.

## Stet's page parts
The page uses the look, icons, avatar, dialog, toasts, menus and relative_time, MultiSelect for an errand's places, Combobox for the time zone, sortable for a run's stops, and data_table for the history. It leaves these:

- data_table for the open errands, which are a to-do list with notes and badges, and have no columns.
- MultiSelect for a run's stops, since the brief has people tick them, and each shows how many errands wait there.
- `dialog.confirm` for "Done", since its question is withdrawn when the errand's row moves, even if the errand has only become ready. That one is a `dialog.AlertDialog`.
- tabs, since each screen has its own address, and tooltips and shortcuts, since the app is mostly for phones.

## Putting it online
Stet's pages are experimental, and `stet doc KNOWN.pages` lists their known bugs.

For a hosting service, run `stet release --verify --target x86_64-linux-gnu` and then `stet deploy docker`, which adds a Dockerfile and out/backup. Ship everything in out/, and give it these settings. `stet doc DEPLOY BACKUPS` has the rest.
- **Set FOUNDERS before strangers can reach the server.** It lists the email addresses of the accounts that may start a household, separated by commas, as in `FOUNDERS=ann@example.com,bo@example.com`. Capitals and spaces around an address don't matter. It's read at each start. If it's unset or blank, anyone may start one, and a single account can then use up a small server's memory in a minute.
- HOST=0.0.0.0 serves other machines, and PORT is 8080 by default. HOSTS lists the names that people call it by, separated by commas, such as notes.example.com or a router's nas.lan or nas.fritz.box. The server refuses any other, apart from an address or a local name such as localhost.
- STET_BEHIND_PROXY=https says that a proxy in front of it handles TLS. With no proxy, as on a local network, set it to `none`. Passwords and cookies then travel unencrypted.
- DATA is the folder that it saves in, which has to be on a disk that lasts. After the first start, set DATA_THERE=1, so that it won't start empty if that disk is missing. Back it up with `out/backup --from FOLDER --to NEW_FOLDER`, and never with cp.
- SMTP is the mail relay's HOST:PORT, and SMTP_LOGIN is user:password@HOST if it needs a login. MAIL_FROM is the sender's address, and SITE_URL is where a mail's links lead. The server starts without these, but nobody can then create an account. To try a build on your own machine, SMTP=log prints each mail.

FOUNDERS only limits who starts a household. It doesn't bound the server's memory:

- Anyone who can reach the server can still create accounts, and each takes some room, as do the stored replies to its requests.
- All history is kept, in memory. Any member of any household can add to it without limit, until other households' requests fail.
- An organizer can invite any number of people, and hand the household over to any of them.
- Households that were started before you set it stay, whoever started them.

Back up DATA before you upgrade from a release that had no "Done" button on the list, since it can't start on what this one saves.
