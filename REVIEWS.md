# Reviews

## 2027-01-08, at 738bda5
Two small bugs, both in what the page shows. I found no lost data, wrong suggestion or date, panic,
or way into another household.

### Bugs
1. **On a phone, a long place name runs into the errand's buttons.**
   - Input: in Chromium, 390 px wide, the organizer lists "Sainsbury's Local, Station Road" and "Wm
     Morrison Supermarket, Upper High Road", and adds an errand at each. For the run screen, add an
     errand at both "Boots" and the second name, tick both stops with Boots first, and claim it.
   - Right answer: the names and the buttons can all be read. A name may have 40 characters, these
     have 31 and 40, and README.md says that the app is mostly for phones.
   - What it did: on Errands, the "…" menu is printed over both names, and "Done" hides the end of
     the longer one. At 360 px that screen also scrolls sideways. On Your run, "Release" is printed
     over the name, so that it's hard to read either, and the name runs off the screen. "Done" and
     the menu still work when tapped.
2. **Two places can have what looks like the same name.**
   - Input: on Places, add "Post Office", and then "Post  Office", with two spaces.
   - Right answer: the second is refused, as it is with other capitals or a space at either end.
     NOTES.md says that two places can't share a name.
   - What it did: it saved both, and shows two cards that each read "Post Office". The server also
     takes a name that differs only by a no-break space or a zero-width one.

### For the owner to decide
I saw each of these. Each is deliberate or a known gap, but could hurt someone.
- **An errand on someone else's run has no "Done" button,** though the ticket says every errand. If
  Cy buys what Bo has claimed, Cy can't say so, and Bo may buy it too. It's NOTES.md's open question.
- **A forgotten run makes a repeat skip a turn.** Weekly Milk, due 1 March, is ticked off that day,
  and the run is ended on 8 March. The record says 8 March, and Milk is next due on 15 March.
- **The question doesn't say that a repeat was only just done.** Bo marks that Milk done on 1 March.
  Five seconds later Cy presses "Done" on it, now under "Not ready yet", and is asked just what Bo
  was. It's then due on 15 March, with two records for good.
- **A "Done" that fails doesn't name its errand.** On a slow connection, confirm Milk after someone
  has edited it, and then confirm Books. The screen says both "“Books” is done." and "That errand
  has changed since you were asked, so it wasn't marked done." With no signal, two confirmed errands
  are dropped after 30 seconds, with one "The server can't be reached." A tick is dropped too.
- **One member can grow the history without limit,** as README.md says, and "Done" does it in one
  request a record. One client made 20,000 in 28 seconds. I didn't go on until memory ran out.
- **A FOUNDERS of only commas and spaces lets anyone start a household,** as NOTES.md says.

### What I tried
- On the built server: a visitor and a neighbor marking an errand done, nine callers confirming the
  same one at once, repeats due in the years 0, 1 and 9999, all 418 of Node's time zone names, odd
  place names and opening times, closing a household with 20,000 records, and kills and restarts.
- 4,000 random requests by three members, with the suggestion and each place's count checked after
  every one against a separate model, including ties, closed places, ready dates and "Not today".
- On the page: double presses, a slow or lost connection, and being signed out or removed with the
  question open. Also editing an errand as it's done, one errand or place edited in two tabs, a
  device whose date isn't UTC's, odd searches, "Add again", phone widths and random steps.
- 500 errands with 50 places each, in Chromium. The list loads in about 5 seconds, and marking one
  done, planning a stop and "Claim all" each take under 2.

## 2027-01-08, at ad89448
A second look at the same code, where the first didn't go. Two more small bugs, both on the page. I
found no lost data, panic, or way into another household without an invitation.

### Bugs
1. **For up to a minute after the device's date changes, "Today" and "Tomorrow" save the wrong day.**
   - Input: leave Errands open on Friday 8 January, and come back to the tab at 07:50 on Saturday.
     Straight away add a weekly errand, Bins, and press "Tomorrow". I stood in for a sleeping phone
     by freezing the tab in Chromium and moving its clock on 16 hours, and didn't try a real one.
     A scene shows it with no sleep: open "/" at 23:59:50 on 1 March, wait 20 seconds, and press
     "Add an errand" and "Tomorrow".
   - Right answer: Bins is due on Sunday 10 January, and the scene's date is 3 March. NOTES.md says
     that "Today" and "overdue" go by the date on the reader's device.
   - What it did: it saved Saturday 9 January, so Bins repeats on the wrong weekday, and listed it
     as "Due tomorrow". The form opened on Friday's date, and Friday's errand still said "Due
     today". The page caught up after 55 seconds. The scene gave 2 March.
2. **On a phone, a runner's full name runs off the screen, and pushes the navigation bar off it.**
   - Input: a member named "Christopher Robinson" claims Milk and ticks it off. A housemate opens
     Errands in Chromium as a phone, 390 by 800 px.
   - Right answer: the name can be read, and the bar stays at the foot of the screen. A name may
     have 40 characters, and README.md says that the app is mostly for phones.
   - What it did: "Done by Christopher Rob" spills out of its badge and is cut off by the screen's
     edge. The page is 427 px wide, and the bar is wholly out of sight. Scrolling down brings it
     back with "Household" cut off, and scrolling up hides it again. Your run is the same if they
     share the stop. "Sarah Thompson" is enough to push part of the bar off. The first review's
     bug was with places' names, and these were all short.

### For the owner to decide
I saw each of these. None breaks a rule, but each could hurt someone.
- **Someone who is removed can let themselves back in with a spare link.** Ann makes two links for
  Dee, who joins by one. Ann removes her, and Dee opens the other and sees every errand again. The
  spare is listed on Household and lasts a week, but "Remove Dee?" doesn't mention it.
- **Two members can have the same name, and nothing tells them apart.** Household shows "Bo" twice,
  with no address, so the organizer has to guess whom to remove or hand over to. A newcomer can take
  the organizer's name too, and nobody can change their own.
- **The Done screen gives the day but not the time,** though the ticket's first case has Stamps
  there as "done by Bo at that time". The time is saved, and orders the rows.
- **A place that's typed but not picked is dropped without a word.** In a new errand, pick Boots,
  type "llo" so that Lloyds is offered, and press "Add". It's saved with Boots alone.
- **"Skip it" can release more than it asked about.** The question says that Milk will go back on
  the list. If Bo claims Bandages there on another device meanwhile, both are released.

### What I tried
- Accounts: joining from an invitation with a reload and a wrong code, joining with a taken address,
  a reset link, a session that ends under a half-typed form, and then signing in as someone else.
- Hosting: a mail relay that refuses at first, several forms of SITE_URL, and plain http on a local
  name. Also two servers on one data folder, a folder reached through a link, and a saved file that's
  cut short, damaged or missing. I didn't try a release build, out/backup or a full disk.
- Eight callers claiming, ticking, finishing and marking done for 40 seconds, through 12 kills. Each
  weekly errand moved on exactly once for each of the 4,158 times that a caller was told it was done.
- In Chromium: the hours and time zone forms, half-typed dates, moving stops by touch and by keys,
  double taps that land on the next button, "End the run" while its tally changes, editing a monthly
  errand as it's done, searching and sorting the Done screen, four languages and zones, and eight
  tabs as a place closes in Kathmandu.
