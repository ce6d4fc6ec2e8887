# Reviews

## 2027-01-08, at 738bda5
Two small bugs, both in what the page shows. I found no lost data, wrong suggestion or date, panic,
or way into another household.

### Bugs
1. **On a phone, a long place name runs into the errand's buttons.**
   - Input: in Chromium, 390 px wide, the organizer lists "Sainsbury's Local, Station Road" and "Wm
     Morrison Supermarket, Upper High Road", and adds an errand at each. For the run screen, add an
     errand at both "Boots" and the second name, tick both stops with Boots first, and claim it.
   - Right answer: the names and the buttons can all be read. A name may have 40 characters, these
     have 31 and 40, and README.md says that the app is mostly for phones.
   - What it did: on Errands, the "…" menu is printed over both names, and "Done" hides the end of
     the longer one. At 360 px that screen also scrolls sideways. On Your run, "Release" is printed
     over the name, so that it's hard to read either, and the name runs off the screen. "Done" and
     the menu still work when tapped.
2. **Two places can have what looks like the same name.**
   - Input: on Places, add "Post Office", and then "Post  Office", with two spaces.
   - Right answer: the second is refused, as it is with other capitals or a space at either end.
     NOTES.md says that two places can't share a name.
   - What it did: it saved both, and shows two cards that each read "Post Office". The server also
     takes a name that differs only by a no-break space or a zero-width one.

### For the owner to decide
I saw each of these. Each is deliberate or a known gap, but could hurt someone.
- **An errand on someone else's run has no "Done" button,** though the ticket says every errand. If
  Cy buys what Bo has claimed, Cy can't say so, and Bo may buy it too. It's NOTES.md's open question.
- **A forgotten run makes a repeat skip a turn.** Weekly Milk, due 1 March, is ticked off that day,
  and the run is ended on 8 March. The record says 8 March, and Milk is next due on 15 March.
- **The question doesn't say that a repeat was only just done.** Bo marks that Milk done on 1 March.
  Five seconds later Cy presses "Done" on it, now under "Not ready yet", and is asked just what Bo
  was. It's then due on 15 March, with two records for good.
- **A "Done" that fails doesn't name its errand.** On a slow connection, confirm Milk after someone
  has edited it, and then confirm Books. The screen says both "“Books” is done." and "That errand
  has changed since you were asked, so it wasn't marked done." With no signal, two confirmed errands
  are dropped after 30 seconds, with one "The server can't be reached." A tick is dropped too.
- **One member can grow the history without limit,** as README.md says, and "Done" does it in one
  request a record. One client made 20,000 in 28 seconds. I didn't go on until memory ran out.
- **A FOUNDERS of only commas and spaces lets anyone start a household,** as NOTES.md says.

### What I tried
- On the built server: a visitor and a neighbor marking an errand done, nine callers confirming the
  same one at once, repeats due in the years 0, 1 and 9999, all 418 of Node's time zone names, odd
  place names and opening times, closing a household with 20,000 records, and kills and restarts.
- 4,000 random requests by three members, with the suggestion and each place's count checked after
  every one against a separate model, including ties, closed places, ready dates and "Not today".
- On the page: double presses, a slow or lost connection, and being signed out or removed with the
  question open. Also editing an errand as it's done, one errand or place edited in two tabs, a
  device whose date isn't UTC's, odd searches, "Add again", phone widths and random steps.
- 500 errands with 50 places each, in Chromium. The list loads in about 5 seconds, and marking one
  done, planning a stop and "Claim all" each take under 2.
