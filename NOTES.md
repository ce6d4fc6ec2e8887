# Notes

## Open questions
- Should upgrading withdraw the invitations that are already saved? Earlier releases kept no record
  of a removal, so a link from before one of theirs can't be told from any other. They were all kept,
  so such a link works until its week is up, or the organizer withdraws it or removes someone.

## Rules that must always hold
Who may see and do what:

- A server holds many households, and nobody is in charge of the whole site. A person is in one
  household at a time.
- A visitor can create an account and sign in, and sees nothing else.
- Someone with an account can join a household by an invitation. An invitation comes from the
  organizer, lets in one person, and lasts a week.
- No link that was made before someone was removed lets anyone into that household afterwards.
  Removing someone withdraws all of its unused invitations, and the question before it says so.
- They can also start one, but while FOUNDERS lists anyone, no other account can.
- Nobody outside a household can see or change its places, errands, runs or history.
- A member sees all of their household's places, errands, runs and history, and its time zone. They
  add errands, and go on runs of their own.
- Only the organizer changes the list of places, their hours and the time zone, invites people and
  removes them.
- A household always has one organizer, who is a member of it. That's whoever started it, until they
  hand over. Nobody can take the role unasked.
- Only the person who added an errand, or the organizer, can edit or delete it.

Errands and runs:

- Every errand has a due date and at least one place, and its places are on the household's list.
- "Today", "Tomorrow" and "In a week" always count from the device's date when they're pressed.
- An errand is on only one person's run at a time. Nobody can take it from them.
- A run has at least one stop. Its stops are on the household's list, and none comes twice.
- You claim errands only for yourself, and only those that one of your stops covers.
- Nobody can edit or delete an errand while it's on a run.
- Only the person who claimed an errand can tick it off. Nobody but them or the organizer frees it,
  except a housemate ending a run that's at least 24 hours old.
- From 24 hours after a run started, any member may end the whole of it. Before then, only the
  runner or the organizer may. Changing stops doesn't restart the 24 hours, and nothing expires by
  itself.
- When a run ends, what was ticked off is recorded as done, and the rest goes back on the list. No
  errand is lost, and none stays claimed. One that's done leaves the list, unless it repeats.
- Any member may mark an errand done from the list, whoever added it, ready or not, and whatever its
  places' hours. If it's on a run, only its runner may. That starts no run and ends none.
- Confirming makes one record at most, of the errand that was asked about, with the member who
  confirmed and the time. It makes none if the errand has been edited, deleted or done since the
  question was shown, and they're told so.
- An errand is *done* when the run that it's ticked off on ends, however it ends, or when it's
  marked done. A repeat always comes back, on the same dates either way.
- A repeating errand comes back on the first day of its chosen schedule that's after both its due
  date and the household's date when it was done. The calendar ends on 9999-12-31, so an errand that
  would come back later comes back on that day.
- An errand may have a ready date, which is never after its due date. It's ready from the start of
  that day, or always if it has none.
- A repeating errand comes back ready 0 to 30 days before it's due, and 2 unless that's changed. If
  the day after it was done is later, it's ready from then. So short of the calendar's end, it
  never comes back ready on the day that it was done.
- A household has a time zone, by a known name such as America/Los_Angeles. Its date and time are
  those in that zone by the server's clock, summer time included. Changing it moves no due date or
  ready date, and alters no record.
- A place with no hours is always open. Otherwise each day of the week is closed, or has one opening
  time and a later closing time, up to 24:00. It's *closed for today* on a closed day, or from its
  closing time on, and not if it opens later today.
- A monthly errand keeps the day of the month that was chosen for it, and uses a month's last day
  only where that month is too short. Changing its due date, or making it monthly, chooses the day
  anew from the date saved. No other edit does.
- The record of a done errand names whoever had claimed it, or if nobody had, whoever marked it
  done. It never changes.
- A run's route shows each errand that its stops cover exactly once.
- The suggested stop is the one that covers the most ready, unclaimed errands that the planned stops
  don't, where a stop that's closed for today covers nothing. A tie goes to the earliest due date
  among the errands that each stop would add, and then to the place whose name comes first.
- Nobody is sent to a stop that they're already making, that's closed for today, that they've turned
  down, or where there's nothing ready to do.
- "Not today" turns a place down for that person alone, until the household's date changes, they
  leave or they start over.
- No clock, opening hours or "Not today" ever changes a run's stops, claims or ticks.

The page:

- On every screen, from 320 px wide, any name can be read in full, on more lines if need be. It
  covers no button or other text, and nothing scrolls sideways. A date isn't split over two lines.

## Other rules
- A run starts when its first stop is ticked, and the household sees it from then on. Unticking the
  last stop ends it.
- Unticking a stop releases the errands that no other stop covers. It's refused if one of them has
  been ticked off.
- A tick can be taken back until the run ends, or its errand is marked done. A ticked errand has to
  be unticked to be released.
- Marking one of your own run's errands done, ticked or not, records it at once and takes it off the
  run. Your stops stay, and ending the run doesn't record it again.
- "Done" asks first, and its question stays open if the errand changes meanwhile. Any saved edit
  counts as a change, even one that's been undone. Claiming and releasing the errand doesn't.
- The message after "Done" gives a repeat's next due date, as a date and never as "tomorrow".
- "Claim all" counts the free errands that are ready, at stops that aren't closed for today. It
  claims every one that it counted, even if its stop has closed since the screen was drawn, or none
  if one has been taken or changed. Any free errand on the route can be claimed singly.
- An errand that several of your stops cover is listed at the first of them that isn't closed for
  today, or at the first if all are. A place that's closed or turned down can still be ticked.
- With no stops ticked, the suggestion is the best place to start. With any, a phone also names it
  and its count above the route.
- If there's no suggestion, but a place that isn't planned would add errands, the screen says that
  such places are closed, turned down or some of each. One that's both counts as closed, since
  "Start over" wouldn't bring it back.
- "Start over" is offered whenever you've turned down a place today, and clears all of yours. A
  change of time zone that changes the household's date clears everyone's.
- Unclaimed errands that aren't ready go last on the list, under "Not ready yet", and don't count as
  waiting. Wherever an errand isn't ready, it shows its ready date, as a date and never as
  "tomorrow".
- The run screen says "Opens 10:00", "Open until 17:00" or "Closed for today" by each place that has
  hours. Hours are typed and shown on the 24-hour clock. They go by the wall clock, so an hour that
  repeats when summer time ends counts twice.
- Open screens follow the household's date and time without a reload.
- A due date may be in the past. "Today" and "overdue" go by the date on the reader's device. Due
  dates' wording and groups catch up within 5 seconds of that date changing, or of the page waking.
- A new errand's form opens on the device's date at that moment. A date that's in a form never
  changes by itself.
- A new household takes the zone of the device that starts it, or UTC if the device names none, or
  one that the server doesn't know.
- A household that was saved with no time zone has UTC, and a monthly errand that was saved with no
  chosen day has its due date's. An errand that was saved before there were ready dates has none,
  and comes back 2 days before it's due. A place that was saved before there were hours has none.
- A run can't end, and an errand can't be marked done, while that would give the errand two records
  at the same moment, which takes a clock that has been set back. The person is asked to try again
  in a minute.
- The button that ends someone's day-old run appears without a reload, and goes by the server's
  clock. Its question is withdrawn once the page hears that the run has ended.
- If FOUNDERS has only commas and spaces, it lists nobody, and anyone may start a household.
- The server saves FOUNDERS with its data as it starts. If the list has changed and can't be saved,
  as on a full disk, it doesn't start.
- An account that FOUNDERS leaves out is told to ask for an invitation, and isn't shown the list.
  They can still be made a household's organizer, but if they close it, they can't start another.
- A place can't be added or renamed with another's name. Any run of spaces counts as one, whatever
  their kind, and a zero-width space counts as nothing. Capitals and spaces at either end don't
  matter. The name is saved as it was typed.
- Two places that were already saved with one name both stay. Either can be edited, renamed or
  removed, and changing only its capitals or the spaces at its ends doesn't count as renaming it.
- A place can't be removed while an errand or a run lists it.
- When someone leaves or is removed, their run ends. The errands that they added stay, and so does
  their name in the history.
- A removal that's canceled or refused withdraws no invitation, and nor does a member's leaving. The
  organizer can invite the same person again.
- The organizer has to hand over before leaving, which withdraws all unused invitations. An
  organizer who is alone, and not on a run, can close the household, which deletes all that's in it.
- Leaving or closing is refused once if the household, its name or its people aren't as they were
  shown.
- A new invitation's link stays on the screen until it's used or withdrawn, or the screen is left.
- A household can have 50 places, 500 open errands and 20 unused invitations, counting expired ones.
  All history is kept, and the Done screen shows the latest 500 errands.
