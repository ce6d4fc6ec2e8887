# While You Are Out

A household's shared errand list. Everyone adds errands, with a due date and the places where they could be done. Whoever is heading out ticks their stops, claims what's on the way, and is shown the one extra stop that would clear the most today, going by ready dates, opening hours and what they've turned down. Back home, they tick off what got done, and the rest is released. An errand that gets done in passing can be marked done straight from the list. [NOTES.md](NOTES.md) has the rules.

    stet run --watch    # serves it at http://127.0.0.1:8081, and needs Node 22.15 or later
    stet test           # with --scripts, it also runs the built server, which takes Python and Chromium
    stet prove

Create an account, with the code that `stet run` prints in place of mailing it. Then start a household, add a few places, and make invitation links on the Household screen.

To read the code, start at src/state.stet and src/rules.stet, which have the data and its rules, then src/access.stet and src/suggestion.stet. The screens are in site/src/.

## What's proved
These gaps apply throughout:

- The proofs take on trust Stet's store, its time zone library, and that signing in found the right person.
- They're about the server. Of the page, it's only proved that its own code never overflows, indexes out of range or breaks a limit on a type.
- They leave out requests that panic, though looking up a planned stop's place is proved not to.
- Most say what can't happen, and would hold if the server refused every request. That a fair request is accepted is only tested, except where a line says so.
- Picking today's opening hours out of a place's week is only tested.

### Rules that no request can break
The server also checks these at every change (src/rules.stet). Only the rule on a run's stops is checked of what an earlier release saved, and the server won't start if it's broken there.

Runs:
- An errand is on at most one run, and never passes straight from one person's to another's. It isn't edited or deleted while it's there.
- A run has at least one stop. Its stops are on the household's list, and none comes twice.
- You claim and tick off errands only for yourself, and only those that one of your stops covers. A run that has ended leaves nothing claimed.
- Only the runner or the organizer frees a claimed errand, except that a housemate may end a whole run that's at least 24 hours old. A run's start time is when it began, and never changes.
- Changing a place, the time zone or a "Not today" never changes a run's stops, claims or ticks, except that someone who leaves loses both their "Not today" and their run. That time passing changes no run is only tested.

Errands:
- Only its author or the organizer edits or deletes an errand. Its places are on the household's list, and its ready date is never after its due date.
- When a ticked errand leaves a run, it's recorded as done. The only other way to make a record is for a member to mark one errand done. That errand is never on someone else's run, and no run starts, ends or changes its stops.
- A record has the errand as it was, the time, and whoever had claimed it, or else whoever marked it done. It stays as it is until the household closes.
- An errand that's done leaves the list, unless it repeats. A repeat always comes back, with the same details and new dates, which are the same whether it was ticked off or marked done. They go by the household's date, and working that out from its time zone is only tested.
- A monthly errand takes its day of the month from its due date when it's added, given a new due date or made monthly. Nothing else changes that day.
- An errand has a revision number, which rises each time that it's changed or done.

Households:
- Nobody outside a household changes its places, errands, runs or history, or what its members have turned down.
- Only the organizer changes the household, its places or their hours, invites people or removes others. The organizer is always a member, and only a known time zone is saved.
- You say "Not today" only for yourself, and it's gone once you leave. Nobody else clears it, except the organizer by removing you or changing the time zone.
- Joining someone's household uses up an invitation that hasn't expired. One lasts a week, unless it's used or the organizer withdraws it. That it takes the right link to use one is only tested.
- Removing someone leaves the household with no invitation, so no link that was made before lets anyone in. That doesn't cover a removal that an earlier release made.
- A place is never added or renamed with a name that another of the household's has. Which names count as the same is only tested (see "Places' names"). A pair that an earlier release saved can stay.
- While the server has a list of founders, no other account starts a household. Nobody who is signed in changes that list, but the proof doesn't cover a visitor's request doing so. Reading the list from FOUNDERS, and matching an address to it, are only tested.
- A household that's closed leaves no places, errands, runs, history, members, invitations or turned-down places in the app's tables. That nobody else is still in it when it's closed is only tested. The store keeps its replies to people's changes for a day, in case one is sent again.

### What the server answers
- **The route** has your own stops, in your order. It lists each errand that they cover exactly once, and no others. Each is at the first of its stops that isn't closed for today, or at the first if all are (src/plan.stet).
- **The suggested stop** adds the most ready, unclaimed errands that your stops don't cover, and comes with just those errands. A stop that's closed for today covers nothing. A tie goes to the place that adds the earliest due date.
- **You're never sent** to a place that you've already planned, that's closed for today, that you've turned down today or that adds nothing. If any other place would add an errand, there's a suggestion. The reply also says, correctly, whether a closed or turned-down place would have added one.
- Those three prove which places and errands are chosen, from the saved data and the server's clock. The names, hours, counts and details that come with them, the order of a stop's errands, and breaking a last tie by name are only tested.
- **No query tells you anything about another household.** Its reply or refusal is the same whatever other households have saved, except that an invitation's link shows its household's name and organizer until it expires (src/privacy.stet). This covers today's eleven queries, though for "may I start a household?" it covers only the function that decides. It leaves out the names on people's accounts, how long a reply takes, when the page is told to refresh, and the counter in each id.

### Dates and hours
- A repeat is next due on the first day of its schedule that's after both its due date and the day that it was done. A monthly one falls on its own day, or the last day of a month that's too short. If the calendar has no such day left, it's due on 9999-12-31.
- It's ready the chosen number of days before that, or on the day after it was done if that's later, and never after it's due.
- A place is closed for today only if it has hours, and then exactly when it's a closed day or its closing time has come.

### Single actions
Where a line names a check, it's that check that's proved, and the rest of the request can still be refused.

- Marking an errand done makes one record, of the errand that the request names, and changes no other errand or claim.
- Its check refuses in three cases only, and always in those: the errand has gone or has a different revision from the request's, it's on someone else's run, or it already has a record at that very moment. So one answer can't be recorded twice. The next due date that it gives is the one that was saved. That the page sends the errand and revision that it asked about, and nothing on Cancel, is only tested.
- The check on claiming an errand never refuses a free one that's on your way.
- You can always tick off or untick an errand on your run, and release one that isn't ticked.
- Ticking or unticking a stop adds or drops just that one. Saving your stops never releases someone else's errand, a ticked one, or one that your stops still cover.
- The check on who may end a run never refuses a member once the run is 24 hours old. Finishing a run ends it, and leaves other people's runs alone.
- "Start over" always clears all that you've turned down. That "Not today" is saved under today's date, and keeps today's others, is only tested.
- Changing the time zone changes no errand and no record.
- Handing over makes that person the organizer, and withdraws every invitation.
- Removing someone withdraws no other household's invitations, and leaving withdraws none.
- The check on a place's name refuses it only if another of the household's places has it.
- Closing removes only the household that the request names. Leaving takes out only you, and only from the household that the request names. That the page names the one that it asked about is only tested.

## What's only tested
- That a mutation's reply or refusal gives away nothing about another household. Places, errands and history are private rows, which the compiler lets only src/access.stet and the rules open. src/access.tests tries all of the app's routes for leaks, as a neighbor, a visitor and someone who has left.
- That the other fair requests are accepted, and save just what was asked for. The rules only say who may make a change, so they'd let a slip delete the wrong errand or remove the wrong person for the organizer. src/model.tests compares the server with a plain model, while three people take generated steps with errands, runs, membership, the time zone, opening hours and "Not today". It has the same four places throughout, and adding or removing one has scenes of its own.
- That the server's other answers match what's saved, such as who the Done screen says did an errand, who is out, and the revision that the list gives each errand.
- That a new errand's date, "Today", "Tomorrow" and "In a week" go by the device's date at that moment. src/due_dates.tests stands in for a sleeping phone by moving its clock.
- That long names fit. src/long_names.tests measures the page from 320 px wide, in Chromium alone and in American English. It doesn't measure the date in the message after "Done", or the browser's own list for the Place box. A name that's being typed scrolls in its field.
- Everything else on the page, such as what "Claim all" counts and that open screens follow the clock. Also the accounts and the limits, and that no request panics.
- That the four earlier releases' data still opens. src/old_data.tests starts on a folder that each saved.
- People acting at once, screens that are out of date, lost replies, crashes and restarts. Each race is tried in only a few orders.

## Places' names
Two names count as the same if they differ only in capitals, in spacing, or in whether an accented letter was typed as one character or two. Any run of spaces counts as one, and a zero-width space (U+200B, U+2060 or U+FEFF) as nothing. A place can't be added or renamed with another's name, and a name is saved as it was typed.

Two places that an earlier release saved with one name both stay. Either can be edited, renamed or removed, and changing only its capitals or the spaces at its ends doesn't count as renaming it.

Letters that only look alike stay different, such as a Latin "o" and a Cyrillic "о". So do names that differ by another invisible character, such as a soft hyphen or a joiner. An organizer can therefore still list two places that look the same.

## Stet's page parts
The page uses the look, icons, avatar, dialog, toasts, menus and relative_time, MultiSelect for an errand's places, Combobox for the time zone, sortable for a run's stops, and data_table for the history. It leaves these:

- data_table for the open errands, which are a to-do list with notes and badges, and have no columns.
- MultiSelect for a run's stops, since the brief has people tick them, and each shows how many errands wait there.
- `dialog.confirm` for "Done", since its question is withdrawn when the errand's row moves, even if the errand has only become ready. That one is a `dialog.AlertDialog`.
- tabs, since each screen has its own address, and tooltips and shortcuts, since the app is mostly for phones.

## Putting it online
Stet's pages are experimental, and `stet doc KNOWN.pages` lists their known bugs.

For a hosting service, run `stet release --verify --target x86_64-linux-gnu` and then `stet deploy docker`, which adds a Dockerfile and out/backup. Ship everything in out/, and give it these settings. `stet doc DEPLOY BACKUPS` has the rest.
- **Set FOUNDERS before strangers can reach the server.** It lists the email addresses of the accounts that may start a household, separated by commas, as in `FOUNDERS=ann@example.com,bo@example.com`. Capitals and spaces around an address don't matter. It's read at each start, and saved with the data. If it has changed and can't be saved, as on a full disk, the server doesn't start. If it's unset, or has only commas and spaces, anyone may start one, and a single account can then use up a small server's memory in a minute.
- HOST=0.0.0.0 serves other machines, and PORT is 8080 by default. HOSTS lists the names that people call it by, separated by commas, such as notes.example.com or a router's nas.lan or nas.fritz.box. The server refuses any other, apart from an address or a local name such as localhost.
- STET_BEHIND_PROXY=https says that a proxy in front of it handles TLS. With no proxy, as on a local network, set it to `none`. Passwords and cookies then travel unencrypted.
- DATA is the folder that it saves in, which has to be on a disk that lasts. After the first start, set DATA_THERE=1, so that it won't start empty if that disk is missing. Back it up with `out/backup --from FOLDER --to NEW_FOLDER`, and never with cp.
- SMTP is the mail relay's HOST:PORT, and SMTP_LOGIN is user:password@HOST if it needs a login. MAIL_FROM is the sender's address, and SITE_URL is where a mail's links lead. The server starts without these, but nobody can then create an account. To try a build on your own machine, SMTP=log prints each mail.

FOUNDERS only limits who starts a household. It doesn't bound the server's memory:

- Anyone who can reach the server can still create accounts, and each takes some room, as do the stored replies to its requests.
- All history is kept, in memory. Any member of any household can add to it without limit, until other households' requests fail.
- An organizer can invite any number of people, and hand the household over to any of them.
- Households that were started before you set it stay, whoever started them.

Upgrading keeps saved invitations, and earlier releases left those alone when someone was removed. An organizer who removed someone in the week before the upgrade should withdraw their unused ones.

Back up DATA before you upgrade from a release that had no "Done" button on the list, since it can't start on what this one saves.
