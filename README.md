# While You Are Out

This is a web app for a household that shares its errands. Everyone adds errands, each with a due date and the places where it could be done. Whoever is heading out ticks their stops and claims what's on the way, and the app suggests the one extra stop that would clear the most. Back home, they tick off what got done, and the rest goes back on the list.

Errands can also repeat, wait for a ready date, or be marked done straight from the list, and places can have opening hours. [NOTES.md](NOTES.md) has the rules.

## Try it
You need Stet, and Node 22.15 or later. Start the server from this folder, and open http://127.0.0.1:8081.

    stet run --watch

1. Press "Create an account". Enter `ann@example.com`, the name `Ann` and the password `a-long-password`, and press "Join". The terminal prints a code in place of mailing it. Enter that, and press "Join" again.
2. Name your household `Elm Street`, and press "Start the household".
3. On Places, use "Add a place" to add `Shop`, `Pharmacy` and `Library`.
4. On Errands, use "Add an errand" to add `Milk` at Shop, `Aspirin` and `Bandages` at Pharmacy, and `Books` at Library. Pick each place from the list that opens as you type.
5. On Your run, tick Shop. The app suggests Pharmacy, which "would clear 2 more errands". Press "Add this stop", and then "Claim all 3".
6. Tick off Milk and Aspirin. Press "I'm back", and then "Finish the run".

The page says "Your run is over. 2 done, 1 back on the list." Bandages and Books are still waiting, and the Done screen has the other two. To bring in a housemate, make a link on the Household screen and send it to them.

## Known limits
- A "Done" that fails doesn't name its errand. With no signal, a "Done" or a tick is dropped after 30 seconds.
- A repeat skips a turn if its run is ended a whole turn late, or if it's marked done twice.
- A place that's typed but not picked is left off the errand.
- Two members can have the same name.
- "Skip it" also releases what was claimed at that stop after it asked.
- The Done screen gives the day, but not the time.
- Two places can look the same, if their names differ only by look-alike letters, such as a Latin "o" and a Cyrillic "о", or by a soft hyphen or a joiner.

## What's proved
The proofs are about the server. Of the page, it's only proved that its own code never overflows, indexes out of range or breaks a limit on a type. They trust Stet's store, its time zone library, and that signing in found the right person. They leave out requests that panic, though looking up a planned stop's place is proved not to. Most say what can't happen, and would hold if the server refused every request.

**No request breaks the rules on saved data** in src/rules.stet, which the server also checks at every change. Of what an earlier release saved, it only checks that each run has stops, all listed and none twice, and it won't start otherwise. These are the main rules.

- An errand is on at most one run, whose stops cover it, and can't be edited or deleted there. Only its runner ticks it off. Only they or the organizer free it, unless a housemate ends a run that's 24 hours old.
- Changing a place, the time zone or a "Not today" changes no run, except that someone who leaves loses both their "Not today" and their run. That time passing changes no run is only tested.
- An errand that's done is recorded as it was, with who did it and when, and the record stays until the household closes. The errand leaves the list, or comes back if it repeats.
- Outsiders change none of a household's places, errands, runs or history. Only the organizer changes its settings and places, or invites and removes people. Only they or an errand's author edit or delete it.
- Joining uses up an invitation that's under a week old, and removing someone leaves none. That it takes the right link is only tested, and an earlier release's removals aren't covered.
- A place is never given another's name, though a pair that an earlier release saved can stay. Which names count as the same is only tested.
- While there's a list of founders, no other account starts a household, and nobody who is signed in changes the list. The proof doesn't cover a visitor's request changing it. Reading FOUNDERS, and matching an address to it, are only tested.
- A household that's closed leaves nothing in the app's tables, though the store keeps its replies to changes for a day. That nobody else is still in it is only tested.

**The route and the suggestion follow from the saved data.** The route lists each errand that your stops cover once, at the first that isn't closed for today, or the first if all are. The suggestion adds the most ready, unclaimed errands that your stops don't cover, where a closed stop covers none, and a tie goes to the earliest due date. It's never a place that's planned, closed, turned down or of no use, and there's one whenever another place would help. The reply says correctly whether a closed or turned-down place would have. The names, hours, counts and details in it, the order of a stop's errands, and breaking a last tie by name are only tested.

**A repeat comes back on the dates that NOTES.md gives,** and a place is closed for today just when it says. Working out the household's date from its time zone, and picking today's hours out of a place's week, are only tested.

**No query's reply or refusal depends on another household's data,** except that an invitation's link shows its household's name and organizer until it expires. That covers today's eleven queries, though for "may I start a household?" only the function that decides. It leaves out the names on accounts, how long a reply takes, when the page is told to refresh, and the counter in each id.

**Some requests do just what they say.** Where this names a check, the rest of the request can still be refused.

- Marking an errand done makes one record, of that errand. Its check refuses just when the errand has changed or gone, is on someone else's run, or already has a record at that moment. That the page sends the errand and revision that it asked about, and nothing on Cancel, is only tested.
- You can always tick or untick an errand on your run, and release one that isn't ticked. The check on claiming accepts any free errand on your way, the one on ending a run accepts any member after 24 hours, and the one on a place's name accepts any that's free.
- Changing your stops releases no errand that's someone else's, ticked or still covered. Finishing a run leaves other people's alone.
- "Start over" always clears what you've turned down. That "Not today" is saved under today's date, and keeps today's others, is only tested.
- Closing removes only the household that the request names, and leaving takes only you out of that one. That the page names the one that it asked about is only tested.

## What's only tested
- Other fair requests are accepted, and save just what was asked for. The rules would let a slip delete the wrong errand, so src/model.tests compares the server with a plain model. That has three people and four fixed places, and other tests add and remove places.
- The server's other answers match what's saved, such as who did an errand, who is out and each errand's revision.
- A mutation's reply or refusal gives away nothing about another household. src/access.tests tries every route as a neighbor, a visitor and someone who has left.
- A form's dates go by the device's date at that moment. The tests stand in for a sleeping phone by moving its clock.
- Long names fit from 320 px wide. That's measured in Chromium alone, in American English, and leaves out the date in the message after "Done" and the browser's own list for the Place box. A name that's being typed scrolls in its field.
- Everything else on the page works, such as "Claim all" and following the clock. So do the accounts and the limits, and no request panics.
- The data of four earlier releases still opens.
- Nothing goes wrong with people acting at once, stale screens, lost replies, crashes or restarts. Each race is tried in only a few orders.

## Putting it online
Stet's pages are experimental, and `stet doc KNOWN.pages` lists their known bugs.

For a hosting service, run `stet release --verify --target x86_64-linux-gnu` and then `stet deploy docker`, which adds a Dockerfile and out/backup. Ship everything in out/, and give it these settings. `stet doc DEPLOY BACKUPS` has the rest.

- **Set FOUNDERS before strangers can reach the server.** It lists the email addresses of the accounts that may start a household, separated by commas, as in `FOUNDERS=ann@example.com,bo@example.com`. Capitals and spaces around an address don't matter. If it's unset, or has only commas and spaces, anyone may start one, and a single account can then use up a small server's memory in a minute. Each start saves the list with the data, so the server won't start if it has changed and can't be saved, as on a full disk.
- HOST=0.0.0.0 serves other machines, and PORT is 8080 by default. HOSTS lists the names that people call it by, separated by commas, such as errands.example.com or a router's nas.lan or nas.fritz.box. The server refuses any other, apart from an address or a local name such as localhost.
- STET_BEHIND_PROXY=https says that a proxy in front of it handles TLS. With no proxy, as on a local network, set it to `none`. Passwords and cookies then travel unencrypted.
- DATA is the folder that it saves in, which has to be on a disk that lasts. After the first start, set DATA_THERE=1, so that it won't start empty if that disk is missing. Back it up with `out/backup --from FOLDER --to NEW_FOLDER`, and never with cp.
- SMTP is the mail relay's HOST:PORT, and SMTP_LOGIN is user:password@HOST if it needs a login. MAIL_FROM is the sender's address, and SITE_URL is where a mail's links lead. The server starts without these, but nobody can then create an account. To try a build on your own machine, SMTP=log prints each mail.

FOUNDERS doesn't bound the server's memory. Anyone can still create accounts, which take room, as do the stored replies to their requests. All history is kept in memory, and any member can add to it until other households' requests fail. An organizer can invite any number of people and hand over to any of them, and households that were started before you set it stay.

Back up DATA before you upgrade from a release that had no "Done" button on the list, since that can't start on what this one saves. Upgrading keeps saved invitations, and earlier releases didn't withdraw them on a removal. So an organizer who removed someone in the week before should withdraw their unused ones.

## Working on it
    stet test     # with --scripts, it also runs the built server, which takes Python and Chromium
    stet prove

[AGENTS.md](AGENTS.md) says where things are. Of Stet's page parts, the page uses the look, icons, avatar, dialog, toasts, menus, relative_time, MultiSelect, Combobox, sortable and data_table. It leaves them in these places:

- The open errands aren't a data_table, since they're a to-do list with no columns.
- A run's stops aren't a MultiSelect, since people tick them, and each shows how many errands wait there.
- "Done" asks in an `AlertDialog`, since `dialog.confirm` is withdrawn whenever the errand's row moves.
- There are no tabs, since each screen has an address, and no tooltips or shortcuts, since the app is mostly for phones.
