# Reviews

## 2027-01-09, of commit 1365a97

### Bugs, worst first

Both need a tab in which a save has failed, and a second tab that has saved since. I saw both in
Chromium with its storage really full, and in page tests that use `set_storage_full`.

**1. A move erases the bookings and revivals that another tab has saved, and says nothing.**

1. In tab A, pencil in Kate and the Devil and The Golem for 2027/28.
2. With storage full, book 2.A of ZŠ Lesní for Kate and the Devil. The page says that it couldn't
   save the answers. Free the storage again.
3. Open tab B, and book 4.A of ZŠ Komenského and 4.A of ZŠ U Radnice for The Golem. They're saved:
   after a reload, B has 2 classes (48 children) booked, and no warning.
4. In A's Box office, press Kate and the Devil's "Put off to 2028/29".

- **Right:** The Golem still has its 2 classes (48 children), whether the move is made, refused or
  left unsaved. A booking lasts until you change it (README.md's rule 5), and a move changes no
  answer about another play (rule 7). Entering an answer at step 4 instead does leave them alone.
- **Seen:** The Golem has 0 classes booked, in both tabs and after a reload. Storage has no copy of
  the two bookings. A reports the move as made, and its warning goes, so neither tab shows any.

It happens to the plan too. With storage full, pencil in Kate and the Devil for 2027/28 in A. Free
the storage, and in B pencil in The Golem and R.U.R. for 2030/31. Put off Kate and the Devil in A.
B's two revivals should stay (rule 7), but they're gone, with no warning and no Undo.

A move can also leave a booking behind. Pencil in Kate and the Devil for 2027/28, and make A's
unsaved answer a decline by 2.A of ZŠ Lesní. In B, book 4.A of ZŠ Komenského for that play, and put
it off in A. The booking should go along, or the move be refused (rule 5). A says that the play "went
to 2028/29, with 0 classes (0 children) booked", and B still has the booking in 2027/28.

**2. After "Suggest a plan" or "Clear the plan", Undo doesn't bring back what another tab had saved.**

1. With storage full, pencil in Kate and the Devil for 2027/28 in tab A. The page says that it
   couldn't save the plan. Free the storage again.
2. Open tab B, and pencil in The Golem and R.U.R. for 2030/31. They outlast a reload.
3. In A, press "Suggest a plan" or "Clear the plan", and then Undo.

- **Right:** The Golem and R.U.R. are penciled in for 2030/31. There's one plan, and Undo takes back
  the suggestion or the clear. Penciling in a square at step 3 instead does leave them alone.
- **Seen:** both tabs have only Kate and the Devil, with no warning and nothing more to undo.

### For the owner to decide

I saw each of these. README.md names or allows most of them, but they could hurt.

- **A move that's only half saved can't be made again.** With storage full and one booking unsaved,
  put the play off. The page warns about the answers. After a reload there's no warning, the play is
  in both seasons, and its saved bookings are in the old one. Putting it off is then refused as
  "already penciled in", until the new square is rubbed out.
- **Undo with storage full can lose the plan.** Clear a plan, fill the storage, press Undo and
  reload. The page warned before the reload, but now both the plan and its Undo step are gone.
- **A suggestion can halve the audience of a play that was just put off.** Book 4.A of ZŠ Komenského
  and 4.A of ZŠ U Radnice for Kate and the Devil, put it off to 2028/29, and ask for a suggestion. It
  pencils the play in for 2027/28 again, and the booked revival falls from 100% fresh to 55%, and
  from 1,802 children to 691.
- **A well-booked play can't be put off.** With all 101 fresh classes booked for Kate and the Devil,
  nine would be too old, and each of those bookings has to be taken back first.
- **Moving a play there and back can erase a decline.** If a booked class had declined the play in
  the other season, that answer is gone, and the report doesn't mention it.
- **Undo in one tab drops a square that was set by hand in another,** if its step had changed that
  square too. Ask for a suggestion in A, move Kate and the Devil there and back in B, and undo in A:
  the play is gone.
- **Damaged answers are lost all together.** With the saved text cut short, none is counted, and the
  warning goes once one new answer is entered. The old text stays in storage as "answers.unread",
  which the page never offers. A tab that was already open says that "none of them is counted" while
  it still counts them all. I could only cause this by editing the storage.

### Also tried, with no bug found

All of this was on the built page, in Chromium.

- About 700 random steps in two tabs, one of them 390 pixels wide: penciling, answering, taking
  back, moving, clearing, suggesting, Undo and reloading. After each, the saved plan and answers
  matched a separate model of README.md's rules. Of 214 moves, 39 took bookings along and 68 were
  refused.
- Double clicks on a move from 60 scroll positions, on Clear and Suggest, and on an answer whose row
  then leaves the list. Double taps on a move, an answer and Take back, and a held Enter on the last
  two. None changed anything else. A double click on Undo takes back two steps.
- The most answers that there can be, 5,643, with 71 squares penciled in. Moving 92 bookings,
  suggesting, undoing, clearing and changing tabs each took under 0.2 s.
- Each of the five tabs with all twelve plays ticked, at 320, 390, 700 and 1,000 pixels wide.
- Mangled addresses, searches with and without accents, changing district on the list's last page,
  and the download against the list's totals.

## 2027-01-09, a second review, of commit a5fb41a

**I found no new bug.** The code hasn't changed since the review above, so its two bugs are still
open. This one looked at the figures, at what the browser does to the page, and at the gaps in
README.md that the first didn't list. All of it was on the built page, in Chromium.

### For the owner to decide

I saw each of these. The first four can lose work.

- **On a phone, the warning that the plan wasn't saved can be out of sight.** At 390 by 800 pixels,
  with storage full, scroll Plan down to its totals and pencil in Doctor Faust for 2027/28. The
  square shows as penciled in, and the warning is hidden behind the toolbar. After a reload the
  revival is gone. An answer that isn't saved does get a warning in its own row.
- **A tab whose save failed stops saving answers once another tab has saved one.** Pencil in Kate and
  the Devil. With storage full, book 2.A of ZŠ Lesní in tab A. Free the storage, and book 2.A of
  ZŠ Komenského in tab B. A doesn't show that booking, and can't save two more of its own, though
  there's room. It warns, but doesn't say why or what to do, and a reload loses all three.
- **A killed browser loses bookings, and says nothing.** I booked three classes, and killed Chromium
  1, 8 or 20 seconds later. Each time all three were gone. Quitting it normally kept them.
- **Closing the tab after a suggestion loses the director's own plan.** Pencil in The Golem for
  2030/31, ask for a suggestion, and close the tab. In another tab that revival is gone, with no
  Undo. The notice doesn't say that its offer ends with the tab.
- **A suggestion can stage a play that nobody will come to.** Mark all 101 classes declined for Kate
  and the Devil in 2027/28, and rub it out. It's called "ready to return", and a suggestion pencils
  it in there again, with 0 children expected. If instead all 115 classes are booked for it in
  2028/29, a suggestion adds 2027/28, for 137 children.
- **The list and the download invite classes that are already booked for the play.** With those 115
  bookings, pencil it in for 2027/28 too. All 101 rows of that season's download say "no answer",
  though 92 of the classes are booked for 2028/29. Nothing in a row shows that until its booking is
  refused, by when the teacher has been asked.
- **A teacher's real yes can be shut out by a forecast.** Pencil in Kate and the Devil for 2027/28
  and 2028/29. In 2028/29, 62 classes are left out and can't be booked, and a search for one of them,
  5.A of ZŠ Komenského, says "No results". Marking it declined for 2027/28 brings its row back.
- **In a high-contrast theme, both charts are empty.** With forced colors emulated, their bars go,
  and so do the meters and the colors in the keys. The numbers and the grid's dots stay.

### Also tried, with no bug found

- The figures, against a separate model. With 19 revivals and 387 answers, I read the visits of all
  642 classes from their stories. From those I worked out every play's verdict, share and wait, in
  all 20 seasons, for the town and each district. For a random choice of plays in each, I did the
  same for the rivals, the pool, the map, the turnout, the attendance, those left out and the box
  office. All 3,209 comparisons agreed, and every answer was honored.
- Back and Forward to a page that the browser had cached, after the plan and Undo had changed. A
  frozen tab, storage that's blocked or cleared while the page is open, and serving from a subfolder.
- Double clicks on Suggest and Clear at five window sizes and up to 16 scroll positions. None reached
  Undo or Dismiss. Enter twice on a move, on Take back, and on an answer whose row leaves the list.
- A click on each dot of four cells, at three widths. The two selects after Back, and 600 arrow keys
  in a row, after which the address still matched the page.
- Putting a booked play off season by season, until its class was too old.
- Searching for a class by its name and school, and sorting by five of the columns.
- Overflow on all five tabs at 14 window sizes, from 320 to 2,560 pixels wide, and dark mode.
