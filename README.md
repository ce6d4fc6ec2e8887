# While You Are Out

A household's shared errand list. Everyone adds errands, with a due date and the places where they could be done. Whoever is heading out ticks their stops, claims what's on the way, and is shown the one extra stop that would clear the most. Back home, they tick off what got done, and the rest is released. [NOTES.md](NOTES.md) has the rules.

    stet run --watch    # serves it at http://127.0.0.1:8081, and needs Node 22.15 or later
    stet test           # with --scripts, it also runs the built server, which takes Python and Chromium
    stet prove

Create an account, with the code that `stet run` prints in place of mailing it. Then start a household, add a few places, and make invitation links on the Household screen.

To read the code, start at src/state.stet and src/rules.stet, which have the data and its rules, then src/access.stet and src/suggestion.stet. The screens are in site/src/.

## What's proved
No mutation can break these rules, and the server also checks them at every change. The proofs take Stet's store on trust.

- An errand is on at most one run, and never passes straight from one person's to another's. It isn't edited or deleted while it's there.
- You claim and tick off errands only for yourself. A claimed errand can be done at one of its runner's stops, so a run that has ended leaves nothing claimed. Only the runner or the organizer releases it.
- When a ticked errand leaves a run it's recorded as done, and no other errand is. It then leaves the list, or repeats at a later date. What the record says is only tested.
- Only the organizer changes the places or the household, invites people or removes others. The organizer is always a member.
- Joining someone's household uses up an invitation that hasn't expired. That a link lasts a week, and that only its code finds it, is only tested.
- Apart from doing it, only its author or the organizer changes an errand. Its places are on the household's list.

These are proved of single functions:

- Given the places, stops and errands, the suggested stop adds the most unclaimed errands that the planned stops don't cover, and a tie goes to the earliest due date. It's never a planned stop or one that adds nothing, and there's a suggestion whenever any stop would add something. Gathering those inputs and showing the answer are only tested.
- The step that claims one errand never refuses a free one that's on your way. The checks before it, for a screen that's out of date, are only tested.

## What's only tested
- That nobody sees another household's data. Places, errands and history are private rows, which the compiler lets only src/access.stet and the rules open. Two tests also look for leaks in the routes, and their reports name the few that they can't try.
- Everything on the page, the accounts, the limits, and the exact date on which an errand repeats.
- People acting at once, screens that are out of date, lost replies, crashes and restarts. src/model.tests compares the server with a plain model, on generated steps.

## Stet's page parts
The page uses the look, icons, avatar, dialog, toasts, menus and relative_time, MultiSelect for an errand's places, sortable for a run's stops, and data_table for the history. It leaves these:

- data_table for the open errands, which are a to-do list with notes and badges, and have no columns.
- MultiSelect for a run's stops, since the brief has people tick them, and each shows how many errands wait there.
- tabs, since each screen has its own address, and tooltips and shortcuts, since the app is mostly for phones.

## Putting it online
Stet's pages are experimental, and `stet doc KNOWN.pages` lists their known bugs.

For a hosting service, run `stet release --verify --target x86_64-linux-gnu` and then `stet deploy docker`, which adds a Dockerfile and out/backup. Ship everything in out/, and give it these settings. `stet doc DEPLOY BACKUPS` has the rest.
- HOST=0.0.0.0 serves other machines, and PORT is 8080 by default. HOSTS lists the names that people call it by, separated by commas, such as notes.example.com or a router's nas.lan or nas.fritz.box. The server refuses any other, apart from an address or a local name such as localhost.
- STET_BEHIND_PROXY=https says that a proxy in front of it handles TLS. With no proxy, as on a local network, set it to `none`. Passwords and cookies then travel unencrypted.
- DATA is the folder that it saves in, which has to be on a disk that lasts. After the first start, set DATA_THERE=1, so that it won't start empty if that disk is missing. Back it up with `out/backup --from FOLDER --to NEW_FOLDER`, and never with cp.
- SMTP is the mail relay's HOST:PORT, and SMTP_LOGIN is user:password@HOST if it needs a login. MAIL_FROM is the sender's address, and SITE_URL is where a mail's links lead. The server starts without these, but nobody can then create an account. To try a build on your own machine, SMTP=log prints each mail.

Anyone who can reach the server can create an account and start a household of their own.
