# When to Revive a Play

A dashboard for a Czech puppet theater that lives on school visits. It follows every class in an
invented town up through the grades, and shows when each play has a fresh audience again.

It's a web page with no server, written in Stet. Stet's pages are experimental, and this one has
been tried only in Chromium.

    stet run --watch    # serves it at http://127.0.0.1:8080
    stet test           # runs the tests, some of which need Chromium
    stet prove          # proves the claims
    stet release        # writes the site to site/dist

## Using it

Click a play in the repertoire, or tick several. Then choose a season and a district.

- **Audience** has the grade-by-year grid, with a dot for each class, above charts of the fresh
  pool and of attendance. Click a dot, or use the arrow keys, to follow one class through school.
  The cell or column that has the keyboard's focus gives its numbers in a tooltip.
- **Rivals** shows which plays want the same classes.
- **Plan** lets you pencil in revivals for six seasons ahead, or ask for a suggestion. Everything
  else then shows the audiences that you could expect. Undo takes back each suggestion or clear,
  the latest first, and keeps what you've set by hand since or what has a booking. It's offered
  until you dismiss it or close the tab.
- **Who to invite** has a map, attendance by district, and the fresh classes by name, to download.
  Enter each teacher's answer in its last column, and every figure follows.
- **Box office** has the classes that are booked, declined and only expected at each play that's
  penciled in. It names those that answered, and lets you take an answer back. Each play has
  buttons that bring it forward or put it off by a season, with its bookings.

What you're looking at is in the address, so Back works and a link can be shared. The plan and the
answers stay in your browser, and aren't part of a link.

## The rules

1. A class keeps its viewing history as it moves up a grade.
2. A class is a fresh audience only if it's the right age and hasn't seen the play.
3. Selecting several plays never counts a class twice.
4. A teacher never brings a class to the same play twice.
5. A booking lasts, with its play on stage in its season, until you change that answer yourself. If
   you move its revival, it goes along.
6. Whatever is answered, penciled in or moved, in any order or tab, no class sees a play twice or at
   the wrong age, or makes over two trips in a season.
7. A move changes no other revival, and no answer about another play.
8. Moving a revival and then moving it back leaves the plan and every booking as they were.
9. A tab whose save failed never erases an answer or a revival that another tab saved, unless you ask
   for just that.
10. A suggestion never adds a play in a season before one in which it has a booking.
11. A warning about what's saved or counted is true of the tab that shows it.

The brief leaves some things open, and they're decided like this.

- Freshness is judged on the day that a season opens. A class that comes during a season is in that
  season's pool, and in no later one for that play.
- With several plays, a class is fresh if it's fresh for at least one. Attendance counts it once in
  a season, even if it came to two of them. Their pool is never marked ready, since each play has a
  verdict of its own.
- A resting play is ready when at least 80% of the children of its age, in the chosen district, are
  fresh. Percentages are rounded down.
- The map has one color for the districts that are under 80% fresh, and another for the rest. Its key
  speaks of that share, and never says "ready".
- "Should rest until" is the first season in which the play would be ready if it did rest. Its later
  runs, whether on record or penciled in, don't count toward that. They do in the charts.
- The visits on record run from 2013/14 to 2026/27, and are the same for everyone. Nothing is staged after
  that unless it's penciled in.
- A suggested plan is for the whole town, whichever district is chosen, and its notice says so.
- A class stays together, at one size, for nine years. It makes at most two trips a season, which is
  why plays compete. A forecast is one run of the habits that made the visits on record.
- In the list to invite, a class's last visit is its latest to any play before the season opens. In
  the seasons ahead, that's marked "(booked)" if the class has a booking in that visit's season, and
  otherwise "(expected)".
- A class that's only expected to have seen the plays stays off the list to invite and the download,
  so that both agree with the other figures. A sentence above the list counts those left out: the
  classes in the chosen district that would be on it but for visits that are merely expected. A
  booked visit counts there like one on record. Searching doesn't change that count, and with none
  there's no sentence.
- The download has semicolons between its columns, for Czech spreadsheets. Each row reads back as
  the seven cells that the list shows, so several plays in "Fresh for" stay in one cell.
- So long as saving works, a reload never changes the plan, or what Undo would bring back, and a step
  that was taken back or dismissed doesn't return. Each tab has its own steps, and dismissing the
  offer drops them all. If the steps can't be read, the plan still opens, with no Undo. A square
  that's set in another tab is kept by Undo only if the step didn't change that square.
- There's one plan, kept in this browser, and there are no named plans. Closing the tab may end
  Undo, and a browser that's killed may lose its last changes.
- Undo's notice has a place of its own above the tabs, and covers nothing. The page scrolls to it
  when you clear or suggest, and F8 takes the focus to it.

**The teachers' answers**

- A class can be booked, declined or left with no answer, for each chosen play that's penciled in
  for the season and that it's fresh for. The list can't be sorted or searched by its answers, so
  that giving one doesn't move the row.
- If a class is booked for a play in a later season, its row says which, beside that play's buttons,
  and the download adds that to the play's answer. The class stays on the list.
- A booking is refused if the class is booked for that play in another season, or has two bookings
  in this one. Nothing changes, and its row says which season or plays are in the way. If both are,
  it names the season.
- A booking is a certain visit, and counts wherever an expected one does. The class is still fresh
  that season, and is never expected at that play sooner. Bookings use up its trips first, and it
  spends any left by its usual habits.
- A class that declined isn't expected at that play that season, may go to another, and is no less
  fresh for it. An answer changes no other class's visits.
- A revival with a booking can't be rubbed out, and clearing, suggesting and Undo all leave it. Its
  square is marked, and the refusal counts the whole town's bookings, whichever district is chosen.
  It stays on stage even if the saved plan can't be read.
- A suggestion counts such revivals among their season's four plays, ready or not. If more than four
  have bookings, it keeps them all and adds none.
- Where a suggestion passes over a play that's booked for later, its place goes to another ready
  play. It may still be suggested after its last booked season, or penciled in earlier by hand.
- When its last booking is taken back, a revival stays penciled in, and is like any other again. So
  if a suggestion put it there, undoing that suggestion then takes it away.
- Rubbing out a revival keeps its declines, which show again if it's penciled in again.
- Box office follows the season and the district, whichever plays are chosen. It has every answer
  for the plays that are penciled in, even a decline from a class that's since come to be expected
  at the play sooner. Its total counts a class once, however many bookings it has.
- A double click on Take back takes back one answer, and not the next row's too.
- Answers stay in this browser, are the same in every tab, and aren't part of a link. If they can't
  be saved or read, the page says so, and the plan still opens. Saved answers that break a rule
  count as unreadable, all together.

**Moving a revival**

- A move is between two neighboring seasons ahead. It takes the whole town's bookings along, and the
  page counts them all, whichever district is chosen.
- Declines stay in their own season. A booking that moves replaces its class's decline of the play in
  the new season, and moving back doesn't bring that decline back.
- A move is refused if the play is already penciled in for the new season, or if another tab has
  taken it out of this one.
- It's also refused if any booked class would be too old or too young in the new season, or has two
  bookings there already. Taking that booking along would break rule 6, and dropping it or leaving
  it behind would break rules 5 and 8. The page names every class that's in the way, as it's called
  in the chosen season, so that you can take its booking back. Visits that are only expected are
  never in the way.
- A refusal is shown under its play's buttons, and goes once nothing is in the way. A move is
  reported above the plays, and the focus goes there. That report goes at the next move, when you
  leave the season or Box office, or when either square is changed again.
- For Undo, a move sets both squares by hand, and adds no step. A refused move sets neither.
- The answers and the plan are saved one after the other. If the browser saves only one, the page
  says so, and after a reload the play is in both seasons, with all of its bookings in one.

**When a save fails, or what's saved is damaged**

- The tab shows what it couldn't save, warns for as long as it does, and tries again at each change.
- If another tab saves first, its work wins. That's when it saves the plan while this tab's plan is
  unsaved, saves answers while this tab's are unsaved, or books a revival that this tab has taken off
  its unsaved plan. This tab then drops all that it couldn't save, and says so until its next change.
- Undo's steps are saved or dropped with the plan. So a suggestion that was never saved can't be
  undone later, and an Undo that was never saved is offered again.
- A tab that's open when the saved answers are damaged goes on counting those that it had, and its
  next answer saves them all again. A tab that's opened on damaged answers counts none of them. Each
  says which it does, and the plan is treated in the same way.

## Limits

Work can still be lost in these ways.

- What a tab couldn't save is lost when it's reloaded or closed, or when another tab saves first. On
  a phone, the warning about the plan can be out of sight behind the toolbar.
- A move may be only half saved. After a reload its play is in both seasons, with no warning, and
  the move can't be made again until the square without the bookings is rubbed out.
- A browser that's killed can lose the last minute's changes, and says nothing. If two tabs save
  within a few milliseconds, one change may be lost.
- Closing the tab after a suggestion or a clear ends its Undo, and so loses the plan that it replaced.
- Undo drops a square that was set by hand in another tab, if its step had changed that square too.
- Moving a play there and back erases any decline that a booking replaced, and the report doesn't
  mention that.
- Damaged answers are lost all together, unless a tab that still has them saves first. One answer in
  a tab that was opened on them replaces them in every tab. The same goes for a damaged plan. The old
  text stays in storage as "answers.unread" or "plan.unread", which the page never offers.

## What's proved, and what's tested

The rules below are proved for every input, in site/src/rules. **The page around them is only
tested:** that a button uses the right rule, that its result is saved and reaches other tabs, and that
each panel draws the right figures for the chosen plays, season and district. So no proof says that a
booking or a plan is never lost, and the limits above are cases in which one is.

A visit here is one that's on record, booked or only expected.

**Of one class**

- No class ever has two visits to one play, or a visit at the wrong age. Only those two rules or a
  decline can stop a visit from being added, and adding one changes no other. A class always comes
  to what it has booked, and never to what it has declined (classes.stet).
- A class can answer only for a season ahead, and for a play that it's the right age for and has no
  recorded visit to. A decline is then always taken. So is a booking, unless the class is booked for
  that play in another season, or for two others in this one (answers.stet, answer_ledger.stet).
- A refused booking changes nothing, and the bookings that it names as in the way are real. Giving or
  taking back an answer changes no other answer (answers.stet, answer_ledger.stet).
- A class is fresh exactly when it's the right age and didn't see the play in an earlier season. So
  once it has seen a play, it's fresh for it in no later season (classes.stet).
- A class is known by its school, letter and first year, and is never taken for another. Following
  a class of the chosen district finds that very class (classes.stet, following.stet).

**Of the town, whatever is penciled in or answered**

- The invented town has each class once, and each school has a class in every year
  (enrollment.stet).
- The record, the answers and the forecast lose no class, add none and change no class's size. The
  forecast keeps every recorded or booked visit, and adds only visits to what's penciled in for a
  season ahead (answer_ledger.stet, habits.stet).
- Whatever plan is saved, a class that's booked comes, is fresh that season, and has its play on
  stage. One that declined stays away (promises.stet).
- The whole town has every class, and each is in its own district and no other (focus.stet).
- In the town or in any district, no class appears twice, visits a play that isn't staged, or makes
  more than two trips in a season (promises.stet).
- The list to invite has one row for each fresh class, and no others. A row has that class's school,
  grade, district, size and last visit, and names just the chosen plays that it's fresh for. It has
  the class's answer to each of those that's penciled in for the season, and any later season in
  which it's booked for that play, and asks about no others (invitations.stet, promises.stet).
- The classes on that list and those left out add up to the number that would be fresh if only
  recorded and booked visits counted. No class is in both, or left out twice (promises.stet). The
  number of children left out is only tested.

**Of a move**

- The moves on offer are just those between neighboring seasons ahead (moving.stet).
- A move is refused exactly when the play isn't penciled in for the old season, it's already penciled
  in for the new one, or a booked class would be the wrong age there or has two bookings there
  (moving.stet). The list of classes that a refusal names is only tested.
- Otherwise the play and all of its bookings go to the new season. Each booking replaces any decline
  of the play there by its class. No other revival or answer changes (moving.stet).
- All that's proved of the town still holds after a move. Moving straight back is never refused, and
  restores the plan and every booking, but not a decline that was replaced (promises.stet).

**Of the figures and the verdicts**

- Next season, the grade above holds the same classes with the same visits. A cell of the grid has
  each class of its grade once, marked as fresh, came, seen it or wrong age (year_groups.stet).
- However many plays are chosen, no class is missed or counted twice among the classes and children
  that are fresh, that came, or that have seen the plays. The percentage that's fresh is rounded down
  (audience.stet).
- The box office counts just the classes and children that are booked, declined and only expected.
  The first and last add up to the play's attendance, and the total booked has each class once
  (box_office.stet). Its list of names is only tested.
- Two plays compete for the classes that are fresh for both, and their pool counts each of those
  once (audience.stet). What three or more compete for is only tested.
- The rivals are the other plays that share any fresh class with the chosen ones. Each has the number
  that it shares, and the largest is first (readiness.stet).
- A play is resting when it has been staged before and isn't in this season. It's then called ready
  exactly when it has some fresh children and they're at least 80% of those of its age. Otherwise,
  the season that it's told to wait for is the first in which that would be true if it rested. The
  repertoire has each play once, with its own verdict (readiness.stet).
- Among the plays that need more rest, the shortest wait comes first, and then the largest fresh
  audience. One that must rest past 2032/33 comes after all that have a season to return in
  (readiness.stet). The order of the other plays is only tested.

**Of the plan**

- No plan changes what was staged in the past. Penciling a play in or rubbing it out changes nothing
  else in the plan (program.stet).
- Undoing a step puts back just the squares that it's recorded as having changed (program.stet).
  Setting a square by hand takes it out of that tab's steps, and leaves all else that they'd bring
  back (undoing.stet). That each step is recorded rightly, and the latest offered, is only tested.
- A suggestion keeps every revival that has a booking, and adds no play in a season before one in
  which that play is booked. Its picks for a single season are ready plays, and fit the places that
  are left (suggestion.stet). That it picks any, judges each season by the right forecast, and
  pencils in just those picks, is only tested.

**These are only tested too**

- The teachers' habits: that any class comes unbooked, that bookings use up its usual trips first,
  that one that declined may go elsewhere, and that an answer changes no other class's visits.
- That a booked revival can't be rubbed out, and stays after its last booking is taken back.
- That clearing, suggesting and Undo change no answer.
- What a move does to Undo, and that a double click makes one move.
- The download, the address, and what a reload keeps.
- What happens when a save fails. Each kind of change is tried unsaved, followed by another tab's
  revival or booking, and then by each kind of change again.
- That each warning is true, with the plan or the answers damaged before or after the tab opens, and
  before or after a save fails.

The proofs don't rule out a panic. An index or a sum that isn't proved safe is checked as the page
runs.

The page tests read back the figures, dots, bars and rows, and compare them with a separate plain
model in site/src/model.tests. They do that with nothing penciled in, and again with the plan, the
answers and the choices in site/src/scenes.tests, which a new panel's tests should use too. The model
takes its visits from the forecast, so it checks what's made of them and not the visits themselves.
What answers do to those is checked against a plain forecast in site/src/rules/habits.tests. The
rules are also tested on six classes that were counted by hand.

## The code

site/src/rules has plain functions, site/src/state.stet has what the page knows, site/src/saving.stet
keeps that in the browser, and site/src/views has a file for each panel, with its styles and tests
beside it.

The page uses Stet's look, icons, tabs and tooltips, and extra/data_table for the lists of classes
and of answers. The grid, the rivals' matrix and the planner don't use that table, since they're
charts whose order carries meaning, with nothing to sort, search or page. The plays are ticked in a
list rather than in combobox's MultiSelect, so that all twelve verdicts stay in sight.
widgets/shortcuts is left out because the only keys are the grid's arrows and F8, which goes to
Undo. widgets/toasts is left out because a toast floats over the page, and a notice here has to
cover nothing.

Stet's tooltip hides on any scroll, so views/tips.stet draws one with widgets/floating when the focus
has scrolled the page. extra/undo is left out because it restores a whole copy, which would lose
what's been set by hand since.
