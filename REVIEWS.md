# Reviews

Bugs 1, 2, 4 and 6 to 9 have since been fixed. The other findings stand.

## 2027-01-08, of d16c30f

All of this was in headless Chromium, with mouse, key and touch events. The phones were emulated.

I made 90 random decisions, with up to 8 options and 16 criteria, and blanks, ties, locks, must-haves and
negative amounts. Their rankings, 288 notes, Set all weights, Try it and Undo all agreed with an exact
model of my own. I also tried odd numbers and names, the largest decision on small screens, double
clicks, and another tab's edits during a trial and under the weights' form. Then a frozen tab, a killed
browser, full storage, damaged saves and a link cut short. Only what's below went wrong.

### Bugs, worst first

Each starts from the apartments example in a fresh browser, unless it says otherwise.

1. **Scrolling on a phone changes the weights.**
   - Input: on a touch screen of 390 by 844, put a finger on Rent's track, three quarters of the way
     along, and swipe straight up by 200 pixels.
   - Right: the page scrolls, and the weights stay 30, 25, 25, 20 and 0. Nobody meant to move one, and the
     tracks span the screen and fill about a third of that panel's height, so they're hard to miss.
   - Seen: the page scrolls, and the weights become 77, 8, 8, 7 and 0. The winner changes from Maple Street
     to Corner Studio, and that's saved. A bare slider in Chromium jumps too.

2. **A double click on Apply or Cancel moves the slider behind the form.**
   - Input: in a window of 1536 by 864, press Set all weights, and double-click the middle of Cancel.
     Or at 800 by 900, type 4, 0, 2, 1 and 0, and double-click Apply. Or on a touch screen of 390 by 844,
     type 4, 3, 2, 1 and 0, and tap Apply twice. Gaps of 50, 150 and 300 ms all do it.
   - Right: as with one click. The ticket says that Cancel changes nothing, that a 0 gets 0, and that Apply
     is one step for Undo. So the three give 30, 25, 25, 20, 0, then 57, 0, 29, 14, 0, then 40, 30, 20, 10, 0.
   - Seen: 0, 0, 0, 100, 0, then 15, 73, 8, 4, 0, then 74, 13, 9, 4, 0. Each has another winner, and is
     saved, and the stray move is an extra step for Undo. It doesn't happen at sizes such as 1280 by 800,
     where no track lies under the buttons.

3. **Links that are opened together replace each other.**
   - Input: open the links of three different decisions in three new tabs at once, as "Open all" does
     with a folder of bookmarks.
   - Right: each tab shows its own link's decision, and all three are saved. README.md says that a link
     gives a new copy each time, and that adding a decision leaves the others alone.
   - Seen: one or two were lost in each of nine tries. Their tabs show another link's decision, under
     "This is your own copy of a shared decision", and the link is gone from the address. With 50 ms
     between the tabs, it happened in two tries of three, and with 100 ms or more, never. The decision that
     was already saved was kept.

4. **The ranking says that no entry could make the winner lose, when filling in its blank would.**
   - Input: Salary (more is better) has a weight of 40, and three ratings have 20 each. A has a blank salary
     and 5 stars for each. B has $100,000 and 3 stars, and C has $110,000 and 1 star.
   - Right: no such assurance. A's salary has a reach of $0 to $220,000, and with $60,000 there, B wins by
     2.0 points. A still loses at $69,999. A blank is the entry that's likeliest to change.
   - Seen: under A, "No one entry within reach would make it lose." Its salary has no note. Having no note
     for a winner's blank looks deliberate, but the sentence is false.

5. **A box that's just been unlocked isn't always empty.** This one is small.
   - Input: open Set all weights. In another tab, set Commute to 60, lock it, and unlock it.
   - Right: Commute's box is empty, as README.md says of one that's "just unlocked".
   - Seen: it shows 60 while it's locked, and then 25. The form does warn of a change.

### For the owner to decide

README.md names the first four of these gaps. I tried each, and it could hurt someone.

- **A number can land on another criterion,** which the ticket says must never happen. Type 4, 3, 2, 9 and 0
  in the form. Then let the browser freeze that tab, or go to another page in it and later come Back.
  Meanwhile, in another tab, remove Daylight, rename Cats allowed to Daylight, and add a new Cats allowed.
  The form gives no warning, and Apply gives a weight of 50 to the yes-or-no for which 0 was typed. A tab
  that's only hidden gets it right. It takes rare edits.
- **Apply silently undoes another tab's move.** Open the form, set Commute to 60 in another tab, and press
  Apply without typing. The weights go back to 30, 25, 25, 20 and 0, and only the form's tab can undo that.
- **A link that's opened first thing after a crash shows the wrong decision.** Edit one, kill the browser,
  start it again and open a link. The page shows your own recovered decision, but says "This is your own
  copy of a shared decision". The link's isn't saved, and nothing says to open it again.
- **Two options can read alike.** Rename Harbor Loft to `Maple  Street`, with two spaces. The summary says
  "Maple Street wins by 5.5 points", and then "Lower the weight of Rent from 30 to 22, and Maple Street wins."
- **New decision in two tabs opens the same one,** if the first is still untouched. What's typed in either
  then shows in both, and each can overwrite the other.

## 2027-01-08, a second look, of 84e3dbf

The code is the same as in the review above, so its bugs stand. This one looked elsewhere, on the release
build in headless Chromium. I didn't check the arithmetic again.

I tried Ctrl+Z from each kind of control, double clicks on the other forms and on the table, reloading and
Back with two tabs, closing a tab just after an edit, and typing while other tabs open. Then the keys at a
lock's limit, odd units, Japanese input, Hebrew names, and the largest amounts through a save and a link.
Then a folder, plain HTTP, a slow load, blocked storage, 300 saved decisions of the largest size, dark and
forced colors, and printing. Last, the trial's bar and the weights' form in short and narrow windows.
Only what's below went wrong.

### Bugs, worst first

Each starts from the apartments example in a fresh browser of 1280 by 800, unless it says otherwise.

6. **With the cursor in a text box, Ctrl+Z can change something else, or do nothing.**
   - Input: select Rent's weight and type 45. Press Add an option, and then Ctrl+Z. Or replace Maple
     Street's rent with 2500, press Enter, and then Ctrl+Z.
   - Right: README.md says that Ctrl+Z undoes. So the new option goes, and the weights stay 45, 19, 20, 16
     and 0. In the second case, the rent goes back to $1,900, as it does with the Undo button.
   - Seen: the new option stays, and Rent's weight becomes 4. The weights are 4, 34, 34, 28 and 0, the winner
     changes from Maple Street to Harbor Loft, and that's saved. If the earlier edit was to rename an option
     "Elm Road", it becomes "Elm Roa". In the second case, the rent stays $2,500, however often it's pressed.

7. **A reload can swap the decision for another, so that the latest work seems lost.**
   - Input: press Share, check the link in a new tab, and close that tab. Back in the first, set all the
     weights to 4, 3, 2, 1 and 0, and reload.
   - Right: 40, 30, 20, 10 and 0. The ticket says that the new weights outlast a reload, and this is the
     decision that the tab had open, and the one that was edited last.
   - Seen: 30, 25, 25, 20 and 0, under the same question, with no message. It's the link's copy, so further
     edits go there. The work is still saved, as the second of two lines that read alike in My decisions.
     It also happens if the other tab just opens the job offers, though then the swap is plain to see.

8. **The ranking says that no entry could make the winner lose, just above one that would.**
   This is the sentence of bug 4, but the winner has no blank.
   - Input: press New decision. Give Option A a cost of 100, and give both options 3 stars. Or, with no
     blanks at all, have two ratings at 50 each, with 3 stars and 1 for A, and 1 and 1 for B.
   - Right: no such assurance, or one that says that it's only about the winner's own entries. With a cost
     of 99, Option B wins by 50.0 points. With 4 stars for the second rating, B wins by 12.5.
   - Seen: under Option A, "No one entry within reach would make it lose." Under Option B, "Would win if
     Cost were $99", and the summary says so too. The second case is alike.

9. **Bug 2 is in the other forms too, and at 1280 by 800.**
   - Input: press Share, and double-click Close. Or edit Commute, and double-click Remove. Or in a window of
     390 by 844, edit Commute, and double-click Save or Cancel. The clicks were 150 ms apart.
   - Right: as with one click. Remove gives 40, 33, 27 and 0, and the others change no weight.
   - Seen: Close gives 2, 2, 95, 1 and 0, and Remove gives 14, 12, 10 and 64. Garden House then wins, and
     that's saved. Save gives 7, 6, 6, 81 and 0, and Cancel gives 20, 17, 17, 46 and 0.

### For the owner to decide

README.md names the first two of these gaps. I tried each, and it could hurt someone.

- **A hopeless option can pick the winner.** Add one at $2,600, 120 min, 500 sq ft, 1 star and yes. It scores
  0.0, and the winner changes from Maple Street to Garden House. Nothing on the page says that it's the cause.
- **Share in a trial sends another result than the one on the screen.** Press "Wins if yes", and then Share.
  The sender sees Sky Tower win, and the friend sees Maple Street. The form doesn't mention the trial, and
  says "The link holds every name and number."
- **Some units are guessed at.** README.md says that euros in a column of `$`, and `120k` in one of `$k`, are
  refused. But `€1,900` in a column of `USD` becomes 1,900 USD, and `120k` in one of `kEUR` or `$000` becomes
  120,000 of them.
- **A weight's own box drops `40%` or `12.5` without a word.** It goes back to 30, and leaves Undo a step that
  changes no weight. Escape in an entry also leaves an empty step, and what could have been redone is gone.
- **Printing cuts the table off.** With seven criteria on upright Letter paper, the seventh column is missing.
  With the example's five, the last column's points read 10 in place of 100.
