# When to Revive a Play

This is a dashboard for a Czech puppet theater that lives on school visits. Teachers won't bring a
class to the same play twice, so a play has to rest until new children have grown into it. The page
follows every class in an invented town up through the grades, and shows the director which plays
have a fresh audience again. The director can then plan six seasons, and enter the teachers'
answers.

## Running it

It's a web page with no server, written in Stet. Stet's pages are experimental, and this one has
been tried only in Chromium.

    stet run --watch    # serves it at http://127.0.0.1:8080
    stet test           # runs the tests, some of which need Chromium
    stet prove          # proves the claims
    stet release        # writes the site to site/dist

## From a ready play to a booking

Open the page in a browser that has nothing saved for it. It shows the whole town in 2027/28.

1. The repertoire has five plays under "Ready to return". Click the first, Kate and the Devil. It's
   87% fresh, since it's new to 2,295 of the 2,616 children of its age.
2. Press **Pencil in for 2027/28**, and open **Box office**. Nobody is booked yet, and 68 classes
   (1,549 children) are only expected.
3. Open **Who to invite**, which lists the 101 fresh classes, and search for `Komenského 4.A`.
4. Say that this class's teacher has agreed to come, and press **Booked** in its row.
5. Open **Box office** again. The play has 1 class (25 children) booked, and 67 classes (1,524
   children) only expected.

Every visit is of one of three kinds. It's *on record* if its season is past, *booked* if a teacher
has said yes, and otherwise only *expected*, by a forecast. A *revival* is a play that's penciled in
for a season.

You can tick several plays to pool them, and choose any season or district. There are five tabs.

- **Audience** has the grade-by-year grid, with a dot for each class, and charts of the fresh pool
  and of attendance. Click a dot, or use the arrow keys, to follow one class through school. The
  cell or column that has the keyboard's focus gives its numbers in a tooltip.
- **Rivals** shows which plays want the same classes.
- **Plan** has a square for each play in each season ahead, and can suggest a plan or clear it.
- **Who to invite** has a map, attendance by district, and the list of fresh classes to download.
- **Box office** counts the answers, takes them back, and moves a revival by a season.

## What's proved, and what's only tested

The claims in site/src/rules are proved for every input. **The page around them is only tested:**
that a button uses the right rule, that its result is saved and reaches other tabs, and that each
panel draws the right figures. So no proof says that a booking or a plan is never lost. Nor do the
proofs rule out a panic, since an index or a sum that isn't proved safe is checked as the page runs.

**These are proved.**

- **Classes.** The town has each class once, in one district, and no class is taken for another or
  changes its size. Next season, the grade above holds the same classes with the same visits. A
  class is fresh exactly when it's the right age and didn't see the play in an earlier season.
- **Visits.** Whatever is penciled in or answered, no class sees a play twice, at the wrong age or
  when it isn't staged, or makes over two trips in a season. A class that's booked comes, and has
  its play on stage, and one that declined stays away. The forecast keeps every recorded or booked
  visit, and adds only visits to what's penciled in.
- **Answers.** A class can answer only for a season ahead, and for a play that suits its age and
  that it hasn't seen on record. The answer is then refused only if it's a booking and other
  bookings are in its way. A refusal changes nothing, and no answer changes another.
- **Figures.** However many plays are chosen, no class is missed or counted twice among those that
  are fresh, came or have seen the plays. The same goes for each cell of the grid, for the classes
  that two plays share, and for those that are booked, declined or only expected. The rivals are the
  plays that share any fresh class, with the closest first.
- **Verdicts.** A resting play is called ready exactly when it has fresh children and they're at
  least 80% of those of its age. Otherwise it's told the first season in which that would be so. Of
  the plays that must wait, the shortest wait comes first, and then the largest fresh audience.
- **The list to invite** has one row for each fresh class and no others, with that class's details,
  answers and later bookings. Its classes and those left out add up to the number that would be
  fresh with no visit expected, and none is counted twice.
- **A move** is refused exactly when the rules below say. Otherwise it takes the play and all of its
  bookings, and changes no other revival or other play's answer. Moving straight back is never
  refused, and restores the plan and every booking.
- **The plan** never changes the past, and setting a square changes no other. Undoing a step puts
  back just the squares that it's recorded as having changed, and setting one by hand takes it out
  of that tab's steps.
- **A suggestion** keeps every booked revival, and adds no play before a season in which it's
  booked. Its picks for a single season are ready plays, and fit the places that are left.

**These are only tested.**

- The teachers' habits are only tested: that any class comes unbooked, that bookings use up its
  trips first, that one that declined may go elsewhere, and that an answer changes no other class's
  visits.
- So is all that concerns saving, its warnings, reloads, the address and the download.
- So are the rules that a booked revival can't be rubbed out and outlasts its last booking, and that
  clearing, suggesting and Undo change no answer.
- So is how Undo's steps are recorded and offered, and what a move does to them.
- So is the rest of a suggestion: that it picks any play, judges each season by the right forecast,
  and pencils in just its picks.
- So are the number of children left out, what three or more plays compete for, the order of the
  plays that don't need rest, and the names in the box office's list and in a move's refusal.

## The rules

These must always hold.

1. A class keeps its viewing history as it moves up a grade.
2. A class is a fresh audience only if it's the right age and hasn't seen the play.
3. Selecting several plays never counts a class twice.
4. Whatever is answered, penciled in or moved, in any order or tab, no class sees a play twice or at
   the wrong age, or makes over two trips in a season.
5. A booking lasts, with its play on stage in its season, until you change that answer yourself. If
   you move its revival, it goes along.
6. A move changes no other revival, and no answer about another play. Moving back leaves the plan
   and every booking as they were.
7. A suggestion never adds a play in a season before one in which it has a booking.
8. A tab whose save failed never erases an answer or a revival that another tab saved, unless you
   ask for just that.
9. A warning about what's saved or counted is true of the tab that shows it.

### Freshness and readiness

- The record runs from 2013/14 to 2026/27, and is the same for everyone. Later seasons have only
  what's penciled in, and their forecast is one run of the habits that made the record.
- A class stays together, at one size, for nine years.
- Freshness is judged on the day that a season opens, so a class that comes is still in that
  season's pool.
- With several plays, a class is fresh if it's fresh for at least one, and attendance counts it once
  in a season. Their pool is never marked ready, since each play has its own verdict.
- A resting play is ready when at least 80% of the children of its age, in the chosen district, are
  fresh. Percentages are rounded down.
- "Should rest until" is the first season in which the play would be ready if it did rest. Its later
  runs, on record or penciled in, count in the charts but not toward that.
- The map has one color for the districts under 80% fresh, and another for the rest. Its key never
  says "ready".

### The list to invite

- A class's last visit is its latest to any play before the season opens. One in a season ahead is
  marked "(booked)" if the class has a booking in that season, and otherwise "(expected)".
- A class that's only expected to have seen the plays is left off the list and the download. If the
  chosen district has any that would otherwise be on it, a sentence counts them, whatever the
  search. A booked visit counts there like one on record.
- If a class is booked for a play in a later season, its row and the download say which.
- The list can't be sorted or searched by its answers, so that giving one doesn't move the row.
- The download has semicolons between its columns, for Czech spreadsheets. Each row reads back as
  the list's seven cells.

### The teachers' answers

- A class can be booked, declined or left with no answer, for each chosen play that's penciled in
  for the season and that it's fresh for.
- A booking is refused if the class is booked for that play in another season, or has two bookings
  in this one. Its row names that season or those plays, and just the season if both are in the way.
- A booking counts wherever an expected visit does, and the class is never expected at that play
  sooner. Bookings use up its trips first, and it spends any left by its usual habits.
- A class that declined isn't expected at that play that season, may go to another, and is no less
  fresh. An answer changes no other class's visits.
- A revival with a booking has a marked square and can't be rubbed out, and the refusal counts the
  whole town's bookings. Clearing, suggesting, Undo and a damaged plan all leave it on stage.
- After its last booking is taken back, a revival stays penciled in, and is like any other again. So
  undoing the suggestion that put it there then takes it away.
- Rubbing out a revival keeps its declines, which show again if it's penciled in again.
- Box office follows the season and the district, whichever plays are chosen. It has every answer
  for the plays that are penciled in, even a decline from a class that's now expected sooner. Its
  total counts a class once.
- A double click takes back only one answer, or makes only one move.

### Suggestions and Undo

- A suggestion is for the whole town, whichever district is chosen, and its notice says so.
- It has up to four ready plays in a season. Booked revivals count among those, ready or not, and if
  there are more than four it keeps them all and adds none.
- Where it passes over a play that's booked for later, another ready play gets the place. The booked
  play may be suggested after its last booked season, or penciled in earlier by hand.
- Undo takes back each suggestion or clear, the latest first, and keeps what you've set by hand
  since. A square that's set in another tab is kept only if the step didn't change that square.
- Each tab has its own steps, until you dismiss the offer or close the tab.
- Undo's notice has its own place above the tabs, and covers nothing. The page scrolls to it when
  you clear or suggest, and F8 takes the focus to it.

### Moving a revival

- A move is between two neighboring seasons ahead. It takes the whole town's bookings along, and the
  page counts them all, whichever district is chosen.
- Declines stay in their own season. A booking that moves replaces its class's decline of the play
  in the new season. The report doesn't mention that, and moving back doesn't restore the decline.
- A move is refused if the play is already penciled in for the new season, or if another tab has
  taken it out of this one.
- It's also refused if any booked class would be the wrong age in the new season, or has two
  bookings there. The page names each such class as it's called in the chosen season, so that you
  can take its booking back. Visits that are only expected are never in the way.
- A refusal is shown under its play's buttons until nothing is in the way. A move is reported above
  the plays, and the focus goes there. The report goes at the next move, when you leave the season
  or Box office, or when either square is changed again.
- For Undo, a move sets both squares by hand, and adds no step. A refused move sets neither.

### Saving

- What you're looking at is in the address, so Back works and a link can be shared. The one plan and
  the answers stay in this browser, are the same in every tab, and aren't part of a link.
- So long as saving works, a reload never changes the plan or what Undo would bring back, and a step
  that was taken back or dismissed doesn't return.
- A tab shows what it couldn't save, warns for as long as it does, and tries again at each change.
- If another tab saves first, its work wins. That's when it saves the plan while this tab's plan is
  unsaved, saves answers while this tab's are unsaved, or books a revival that this tab has taken
  off its unsaved plan. This tab then drops all that it couldn't save, and says so until its next
  change.
- Undo's steps are saved or dropped with the plan. So a suggestion that was never saved can't be
  undone later, and an Undo that was never saved is offered again.
- Saved answers that can't be read, or that break a rule, are damaged all together. A tab that was
  already open goes on counting those that it had, and its next answer saves them all again. A tab
  that's opened on them counts none. Each says which it does, and a damaged plan is treated alike.
- The plan still opens if the answers are damaged, or if Undo's steps are, though then with no Undo.

## Limits

- What a tab couldn't save is lost when it's reloaded or closed. On a phone, the warning about the
  plan can be out of sight behind the toolbar.
- A move's answers and plan are saved one after the other, and the page warns if only one is. After
  a reload the warning is gone, and the play is in both seasons, with all of its bookings in one.
  Rub out the other square before you move it again.
- A booking that couldn't be saved stays behind if another tab moves its play. Once it's saved, the
  play is in both seasons, with no warning.
- A browser that's killed can lose the last minute's changes, and says nothing. If two tabs save
  within a few milliseconds, one change may be lost.
- Closing the tab after a suggestion or a clear loses the plan that it replaced.
- One answer in a tab that was opened on damaged answers replaces them in every tab, and the same
  goes for a damaged plan. The old text stays in storage as "answers.unread" or "plan.unread", which
  the page never offers.
- A double click on Undo takes back two steps.
- Readiness ignores declines, so a suggestion can stage a play that every class has declined.
- A class that's only expected to see a play sooner has no row in which to book it for later.
  Marking it declined for the earlier season brings its row back.
- In a high-contrast theme, both charts are empty, and the meters and the keys' colors go too.

## The code

These are in site/src.

- **rules/** has plain functions with their claims. promises.stet has the claims that span several
  of them, and promise_steps.stet has only the steps that prove those.
- **state.stet** has what the page knows, and decides what each change does.
- **saving.stet** keeps the work in the browser, with drafts.stet holding what couldn't be saved.
  Only state.stet uses it.
- **views/** has a file for each panel, with its styles and tests beside it. Undo's tests are beside
  its notice, and those of failed and damaged saves are in saving.tests.

A page test starts from scenes.tests, acts by entering.tests, and reads back by reading.tests. Each
panel is compared with the plain model in model.tests, with nothing penciled in and in each of the
scenes, and a new panel should be too. That model takes its visits from the forecast, which
rules/habits.tests checks against a plain one. Keep those models, the plain move in
rules/moving.tests and the spec functions apart from the code that they check, however alike they
look.

The page uses Stet's look, icons, tabs and tooltips, and extra/data_table for its two lists. It
leaves these parts out.

- The grid, the rivals' matrix and the planner don't use that table, since their order carries
  meaning.
- The plays aren't in combobox's MultiSelect, so that all twelve verdicts stay in sight.
- widgets/shortcuts isn't needed, since the only keys are the grid's arrows and F8.
- widgets/toasts would float over the page, and a notice here has to cover nothing.
- extra/undo restores a whole copy, which would lose what's been set by hand since.
- Stet's tooltip hides on any scroll, so after one views/tips.stet draws its own with
  widgets/floating.
