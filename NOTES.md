# Notes

## Rules that must always hold
Who may see and do what:

- A server holds many households, and nobody is in charge of the whole site. A person is in one
  household at a time. A visitor can create an account and sign in, and sees nothing else.
- Someone with an account can start a household, but while FOUNDERS lists anyone, no other account
  can. One that it leaves out is told to ask for an invitation, and isn't shown the list. They can
  still be made an organizer, which doesn't let them start another household.
- Joining a household takes an invitation, which comes from the organizer, lets in one person, and
  lasts a week. Removing someone or handing over withdraws all of the unused ones, and the question
  before it says so. So no link that was made before a removal lets anyone in afterwards.
- Nobody outside a household can see or change its places, errands, runs or history. A member sees
  all of those and its time zone, adds errands, and goes on runs of their own.
- A household always has one organizer, who is a member of it. That's whoever started it, until they
  hand over, which they have to do before leaving. Nobody can take the role unasked.
- Only the organizer changes the list of places, their hours and the time zone, invites people and
  removes them.
- Only the person who added an errand, or the organizer, can edit or delete it, and nobody can while
  it's on a run.

Errands and runs:

- Every errand has a due date and at least one place. A run has at least one stop, and none comes
  twice. All of those are on the household's list, so a place can't be removed while one lists it.
- An errand may have a ready date, which is never after its due date. It's ready from the start of
  that day, or always if it has none.
- An errand is on only one person's run at a time, and nobody can take it from them. You claim
  errands only for yourself, and only those that one of your stops covers. Only you can tick them
  off, and short of ending your run, nobody but you or the organizer frees one.
- Only the runner or the organizer may end a run in its first 24 hours. From then on any member may
  end the whole of it. The hours count from when it started, by the server's clock.
- No clock, opening hours or "Not today" ever ends a run, or changes its stops, claims or ticks.

Getting an errand done:

- An errand is *done* when the run that it's ticked off on ends, however it ends, or when it's
  marked done. A tick alone isn't enough, and can be taken back until then. The rest of a run's
  errands go back on the list, so none is lost, and none stays claimed.
- Any member may mark an errand done from the list, whoever added it, ready or not, and whatever its
  places' hours. If it's on a run, only its runner may, ticked or not, and it then leaves the run.
  That starts no run, ends none and changes no stops.
- "Done" asks first, and confirming makes one record at most, of the errand that was asked about. If
  that has been edited, deleted or done meanwhile, the question stays open, but confirming makes no
  record and says so. An edit counts even if it's been undone, but a claim that's released doesn't.
- Each time that an errand is done, it gets one record, which never changes. That has the time, and
  whoever had claimed it, or else whoever marked it done.
- An errand that's done leaves the list, unless it repeats. A repeat always comes back, on the same
  dates whichever way it was done:
  - It's due on the first day of its schedule that's after both its due date and the household's
    date when it was done. If the calendar has no such day, it's due on 9999-12-31.
  - It's ready 0 to 30 days before that, and 2 unless that's changed. If the day after it was done
    is later, it's ready from then. So short of the calendar's end, it never comes back ready on the
    day that it was done.
- A monthly errand keeps the day of the month that was chosen for it, and uses a month's last day
  only where that month is too short. Changing its due date, or making it monthly, chooses the day
  anew from the date saved. No other edit does.

The route and the suggestion:

- A run's route shows each errand that its stops cover exactly once. That's at the first of them
  that isn't closed for today, or at the first if all are.
- The suggested stop is the one that covers the most ready, unclaimed errands that the planned stops
  don't, where a stop that's closed for today covers nothing. A tie goes to the earliest due date
  among the errands that each stop would add, and then to the place whose name comes first.
- Nobody is sent to a stop that they're already making, that's closed for today, that they've turned
  down, or where there's nothing ready to do.
- "Not today" turns a place down for that person alone, until they leave, they start over or the
  household's date changes, even by a change of time zone.

Dates and hours:

- A household has a time zone, by a known name such as America/Los_Angeles. Its date and time are
  those in that zone by the server's clock, summer time included. Changing it moves no due date or
  ready date, and alters no record.
- A place with no hours is always open. Otherwise each day of the week is closed, or has one opening
  time and a later closing time, up to 24:00. It's *closed for today* on a closed day, or from its
  closing time on, and not if it opens later today.
- A new errand's form opens on the device's date at that moment, and "Today", "Tomorrow" and "In a
  week" count from its date when they're pressed. A date that's in a form never changes by itself.

The page:

- On every screen, from 320 px wide, any name can be read in full, on more lines if need be. It
  covers no button or other text, and nothing scrolls sideways. A date isn't split over two lines.

## Other rules
Runs:

- A run starts when its first stop is ticked, and the household sees it from then on. Unticking the
  last stop ends it. A place that's closed or turned down can be ticked like any other.
- Unticking a stop releases the errands that no other stop covers. It's refused if one of them has
  been ticked off, since a ticked errand has to be unticked to be released.
- "Claim all" counts the free errands that are ready, at stops that aren't closed for today. It
  claims every one that it counted, even if its stop has closed since the screen was drawn, or none
  if one has been taken or changed. Any free errand on the route can be claimed singly.
- With no stops ticked, the suggestion is the best place to start. With any, a phone also names it
  and its count above the route.
- If there's no suggestion, but a place that isn't planned would add errands, the screen says that
  such places are closed, turned down or some of each. One that's both counts as closed, since
  "Start over" wouldn't bring it back. That's offered whenever you've turned down a place today.
- The run screen says "Opens 10:00", "Open until 17:00" or "Closed for today" by each place that has
  hours. Hours are typed and shown on the 24-hour clock. They go by the wall clock, so an hour that
  repeats when summer time ends counts twice.

Dates:

- Unclaimed errands that aren't ready go last on the list, under "Not ready yet", and don't count as
  waiting.
- An errand that isn't ready shows its ready date, and the message after "Done" gives a repeat's
  next due date. Each is written as a date, and never as "tomorrow".
- A due date may be in the past. "Today" and "overdue" go by the date on the reader's device. Due
  dates' wording and groups catch up within 5 seconds of that date changing, or of the page waking.
- Open screens follow the household's date and time without a reload. So the button that ends a
  day-old run appears by itself, and its question goes once the page hears that the run has ended.
- A run can't end, and an errand can't be marked done, while that would give the errand two records
  at the same moment, which takes a clock that has been set back. The person is asked to try again
  in a minute.

Households:

- A new household takes the zone of the device that starts it, or UTC if the device names none, or
  one that the server doesn't know.
- A new invitation's link stays on the screen until it's used or withdrawn, or the screen is left.
- A place can't be added or renamed with another's name. Names are the same if they differ only in
  capitals, in spacing, or in whether an accented letter is one character or two. Any run of spaces
  counts as one, and a zero-width space as nothing. A name is saved as it was typed.
- When someone leaves or is removed, their run ends. The errands that they added stay, and so does
  their name in the history.
- An organizer who is alone, and not on a run, can close the household, which deletes all that's in
  it. Leaving or closing is refused once if the household, its name or its people aren't as shown.
- A household can have 50 places, 500 open errands and 20 unused invitations, counting expired ones.
  The Done screen shows the latest 500 errands.

What earlier releases saved:

- A household that was saved with no time zone has UTC, and a place with no hours has none.
- A monthly errand that was saved with no chosen day has its due date's. An errand that was saved
  before there were ready dates has none, and comes back 2 days before it's due.
- Two places that were saved with one name both stay. Either can be edited, renamed or removed, and
  changing only its capitals or the spaces at its ends doesn't count as renaming it.
