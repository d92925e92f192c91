# Tipping Point

A page for choosing among a few options, such as apartments or job offers. It ranks them by what
matters to you, paints each weight's slider with the option that would win at every position, and
names the smallest change to one weight that would overturn the result.

It's written in Stet, whose pages are experimental, and has only been tried in Chromium. There's no
server.

    stet run --watch    # serves it, with Node 22.15 or later
    stet test           # many of the tests need Chromium
    stet prove
    stet release        # writes the site to site/dist

## Using it

1. It opens on an example. Drag a slider into another color, or press **Try it** in the summary.
2. Press **New decision**, name your options, and add criteria. Each is a number, a rating or a yes
   or no, and any can be a must-have. Numbers can be typed as `1850`, `$1,850.50` or `120k`.
   To clear stars or an answer, click the chosen one again, or press Backspace or Delete.
3. Set the weights, and lock those that you're sure of. To type them in one go, press
   **Set all weights**.
4. Read the notes under the entries, such as "Wins at $2,160", and press one to try it out.

Decisions are saved in the browser, and outlast a crash. **Share** makes a link that gives a new copy
each time that it's opened, even by you.
A reload shows the decision that its tab had open. A new tab starts with the one last opened in any tab,
and so does a reload if the tab's own has been deleted.
Undo works until you reload, open another decision, or change this one in another tab.

## Fingers, clicks and keys

- **A swipe that scrolls the page changes nothing,** wherever it starts. A finger on a track sets its
  weight only if it sets off more sideways than up or down, or lifts without having moved. A touch that
  stops a gliding page isn't a tap.
- **A double click or tap that closes a form does just what one click does.** For three quarters of a
  second after a click in a form, another at the same spot can't reach the page behind it. The same spot
  means within 16 pixels each way, or 48 for a finger. That goes for questions, the menu, messages and a
  trial's bar too.
- **Ctrl+Z does just what the Undo button does, and Ctrl+Shift+Z what Redo does,** wherever the cursor
  is. But if the cursor's box holds text that can't be read, Ctrl+Z only drops that text. An empty weight
  counts as such. While a form is open, the keys only reach the typing in the form's own box.

## Setting all the weights

**Set all weights** opens a form with a box for each criterion, which starts at its present weight.
Type how much each matters, on any scale: points out of 100, marks out of ten, or all ones. **Apply**,
or Enter, sets the weights in proportion, so 4, 3, 2, 1 and 0 means 40, 30, 20, 10 and 0. That's one
step for Undo, or none if no weight changes. Until then nothing changes, and Cancel or Escape drops it.

- **The numbers** are whole ones from 0 to 999, and at least one is above 0. Otherwise the form stays
  open and says what's wrong.
- **Rounding.** Each exact share is rounded down, and the points left over go to those that lost most
  by that, and among equals to the first. So 1, 1 and 1 means 34, 33 and 33.
- **A locked weight stays.** Its box shows it and can't be typed in, and the others share what the locks
  leave. With Rent locked at 30, typing 4, 3, 2 and 1 for the rest gives them 28, 21, 14 and 7. If the
  locks leave nothing, every number may be 0.
- **If another tab changes the criteria or their locks,** the form follows and says so. Each number stays
  with its own criterion. One that's new, renamed or just unlocked gets an empty box, and so does one
  that the form can't be sure is the same. If the decision is deleted, the form closes.

## What would it take?

An entry's note is its tipping point at the present weights, as if that one entry were retyped. For
the sole winner, it's the nearest worse amount at which it stops being a winner. For any other option,
it's the nearest better amount at which it wins alone, or for a blank, the worst that would do. The
ranking gives each option's closest call, and the summary the closest of all. That's the one whose
change is the smallest share of its entry's size, and a blank counts as no change.

The notes have three limits:

- **The reach.** A number's known amounts are its own, its column's entries for options in the running,
  the must-have's limit and any given scale ends. Its size is the largest, ignoring signs. Amounts are
  tried from zero to twice the size, and as far below zero if a known amount is negative. They go in
  whole numbers, or with as many decimals as a known amount needs. With nothing known, there's no note.
  Stars have size five, and answers size one.
- **One entry at a time.** Two small changes together may do what no note shows.
- **Only for its own option's sake.** An entry can stretch a scale, and so decide between two other
  options. No note looks for that.

For an option that has no note, the ranking says one of these:

- For a sole winner with a blank under a number: "It has a blank, and filling that in might make it lose."
- For any other sole winner: "No one entry of its own, within reach, would make it lose."
- For another option in the running, with a blank that has no reach: "It has a blank, and filling that in
  might make it win."
- For any other option: "No one entry of its own, within reach, would make it win."

Pressing a note starts a trial, in which the whole page shows the decision as if that entry were so.
The tried amount is never saved, shared or seen by another tab until you press **Keep**. **Put back**
and Undo end the trial without a trace. Changes to weights and locks are real, and it goes on. Any
other edit puts it back first, and so do Redo, reloading, opening another decision, and a change to
this one in another tab. If the trial's bar would cover the tried entry, the page scrolls just far
enough to show both.

## The rules that it keeps

The rules under "Proved" hold for every decision, including any that comes from a link or from
storage. The proofs are about what the page works out. How it's drawn, which edit a control makes, and
what happens between tabs are only tested, and [REVIEWS.md](REVIEWS.md) has cases where they go wrong.
Most of the claims are in [outcomes.stet](site/src/outcomes.stet), [notes.stet](site/src/notes.stet),
[weights.stet](site/src/weights.stet) and [decisions.stet](site/src/decisions.stet).

### Proved

Who wins:

- **An option that fails a must-have never wins,** now or anywhere on a track. It's ruled out, and has no
  effect on the others' scores, or on which of them wins. Every other option is *in the running*.
- **An option that's worse than another on everything never outranks it.** Nor does one that's merely
  no better. Wherever it's in the running or wins, now or on a track, the same is true of the other.
- Each entry gets points by where it lies on its scale, rounded down to a billionth of the scale. A
  score is the sum of those points at the present weights.
- The ranking lists just the options in the running, each once, by score. The winners are those in
  first place.

The weights:

- **The weights are whole numbers that total 100.**
- **A locked weight never moves,** whichever edit is made. Undo isn't an edit: it brings back an earlier
  decision whole.
- An unlocked weight goes just where you move it, as far as the locks allow. Moving it to where it
  already is changes no weight.
- **In Set all weights, the larger of two numbers never gets the smaller weight, and a 0 gets 0.** That's
  among the unlocked weights. Each is less than a point from its exact share of what the locks leave.
- Each unlocked weight's number is read from its own box. The form refuses only if one of those can't
  be read, or all are 0.
- **A number stays with the name that it was typed under,** or is cleared, however the decision changes.
  None is cleared while the criteria stay as they are. It isn't proved to stay with the same *criterion*,
  since another tab may give that name to a different one. Clearing the box then is only tested, and a
  sleeping tab can miss it (see "Two tabs" below).

The tracks and the tipping point:

- Each position on a track has the winners that you'd get by moving its slider there, even if you drag
  it back and forth on the way. If a slider can move, the position under its needle has the present winners.
- A track's colored bands match those winners, and its marks are where the result first tips on each side.
- The summary's change of weight is one that the locks allow, and does overturn the result. No smaller
  move of one slider does. Among equally small moves, it takes the first criterion, and then the lower
  weight. If it finds none, no move of one slider overturns the result.
- A slider says that all are equal just when two or more options are in the running, and all have the
  same entry there, which isn't blank.
- Working out the points, the ranking, the tracks and the tipping point always ends, and never panics.

The notes:

- **With a note's amount for its entry, its option wins alone or stops being a winner, as the note
  says.** No nearer amount within reach does that. The reach is as it's given above.
- No note promises a win to an option that would still be ruled out.
- An entry has a note whenever some amount within reach would do, unless there's nothing to compare or
  it's **a blank of the sole winner's.** That never gets a note, though filling it in can stretch the
  scale and make the winner lose.
- **If an option has no note, and no blank that the ranking warns of, none of its own entries would do
  it.** No amount within reach, better or worse, makes a sole winner lose or another option win alone, and
  nor does any amount in a blank that has no reach. That the ranking says "No one entry of its own" only
  then is tested, and so is that it warns of no other blanks.
- **A ruled-out option's entries have no say in another option's notes,** apart from counting as
  something to compare.
- A closest call is the note that needs the smallest change for its entry's size, and the first of any
  equals. That each sentence chooses among the right notes is only tested.

Edits and names:

- Editing an option, an entry, a criterion or a lock leaves the question and the other names, entries
  and locks alone. But changing a criterion between a number, a rating and a yes or no clears its own
  entries. A new criterion is unlocked.
- No two criteria have the same name, so a name always picks out just one.
- **No two options get the same label.** An option's color is added to its name just when that name is
  also another option's name or label. Labels that differ only by a doubled space can still look alike.

Saved decisions:

- A new decision gets an id of its own. Adding, saving or deleting one leaves the others alone, along
  with any damaged ones that were set aside. That's proved of one save at a time: **if two tabs save at
  the same instant, one save can be lost,** as when several links are opened at once.
- **A tab starts with the decision that it remembers, whenever that's still saved,** and otherwise with
  the one last opened, if that is. That it remembers the right one through a reload is only tested.
- **Once a damaged save has been split into decisions, each that can be read is kept,** in its order and
  with an id of its own. The rest are counted and set aside. Splitting the save, reading a decision and
  writing it back are only tested.

### Only tested

- The short definitions that the claims share with the code, such as `meets_must_haves`,
  `is_no_worse`, `can_move`, `is_same_name`, `needs_color`, `has_entries`, `Reach.has`,
  `is_closer_than` and the weights' form's `read_number`. Read those as part of the claims.
- That rounding doesn't change who wins. The points, places, tracks and tipping point are compared
  with [an exact model](site/src/exact_model.tests), on decisions of every size and every kind of
  entry. Their amounts are evenly spaced, so scores there are either equal or well past a tie's margin.
  A second test has uneven amounts, and scores within a few margins of each other.
- That the other weights make room in proportion, when one is moved, added or removed. The claims
  would allow any way of sharing among the unlocked ones.
- Which weights are rounded up in Set all weights, which is compared with a plain model.
- All that's drawn and worded: the sliders, the faint track of a locked one, the ranking, the chart,
  the options' labels, the name beside each box, and the wording of the notes and the summary. So is
  that a slider or field stays put while it's used, and that a trial's bar leaves its entry in view.
- **That a tried amount is never saved, shared or seen by another tab until it's kept,** and what
  ends a trial. The compiler only checks that starting one stores nothing.
- **That scrolling changes nothing,** on swipes of several shapes from each kind of control. Stopping a
  gliding page has only been tried by hand.
- **That the second half of a double click changes nothing,** for each way to close a form, a question,
  the menu or a trial's bar.
- That the undo keys do what the buttons do, which is compared on random edits.
- That each control makes the right edit, and reading and writing numbers, saving, links and undo.
- That nothing else panics, including the search for notes.

### Checked as it runs

Each edit checks at run time that its option or criterion exists, and that an entry suits its
criterion. A link or a saved decision is checked as it's read, and refused if its weights don't total
100, its entries don't fit, or it repeats a color or a criterion's name. A saved decision that's refused
costs none of the others. The page says how many couldn't be read, and the next save sets their text
aside in the browser, after which a reload ends the warning. That text is in `set_aside` under the
key `decisions`, or under `decisions.unread` if none could be read.

Serving from a folder and a browser's crash have only been tried by hand.

## What the brief left open

- **The scale.** A number runs from 0 for the worst option to 100 for the best, and they all get 100
  if they're equal. Ruled-out options have no say in that. This makes a small gap look large, and a
  new option can reorder the others. To prevent both, give the criterion a wide scale of its own.
  Stars always run from one to five.
- **A blank** scores 0 and fails a must-have. The summary counts the blanks. Clearing stars or an
  answer is always a step of its own for Undo. The stars that a must-have asks for can't be cleared.
- **Ties.** An option's place is one more than the number that beat it, so those that tie share one.
  It takes a lead of a ten-millionth of a point to beat another, so that rounding can't pick a winner.
- **Overturning** means that a winner stops being one. Being caught up doesn't count, and breaking a
  tie does.
- **Whole numbers** can make a close race change hands more than once near a crossing. The track
  shows that as it is. Near 100, the last few points can even pick a winner on a track where all
  the options are equal, as on the example's "Cats allowed". Such a slider has a note that says so,
  if two or more are in the running and their entry isn't blank.
- **A locked slider** shows faintly what it would do if unlocked, and the summary never suggests it.
  A criterion can't be removed if its weight would have to pass a lock.
- **Criteria's names** must differ by more than ASCII capitals or the spaces around them. In a link or
  a save from the first release, a repeated name isn't refused, and is read as "Cost again".
- **Options may share a name,** and then each is called by its color too, as in "Maple Street (blue)".
  So is any other that would then read like one of them. Names are compared as those of criteria are,
  so two that differ by a space in the middle count as different.
- **A link remembers the last slide,** so that its tracks are the sender's. If that has been edited
  and doesn't lead to the link's weights, it's forgotten and the weights are kept.
- **Nothing to compare** means that no entry at all is filled in, as in the summary. So an option
  that's alone can have notes, and a ruled-out option's entry is enough for the others' to show.
- **A note's reach** stops at the largest number that can be typed, about nine quadrillion. $1,850.50
  needs one decimal, so its column goes in steps of $0.10. A note gets two lines, and the end of a
  longer one is cut off, but its trial's bar has it all.
- **During a trial,** the notes are those of the tried decision. Editing the tried entry is an ordinary
  edit of the real one. So Escape or a typing mistake goes back to the real amount, and a click on the
  tried stars or answer chooses them, and doesn't clear the entry.
- **When sentences above the slider or field in use change length,** the page scrolls by as much. At
  the very top or bottom, it gains a little margin instead.
- **Limits.** There can be 8 options and 16 criteria. Numbers have up to three decimals, after a
  point. `1,5` and `12€50` are refused, and not guessed at. So are euros in a column of `$`, and
  `120k` in a column of `$k`. If the unit is just a currency sign, an amount that isn't whole is shown
  with at least two decimals.
- **What's set aside can't be restored from the page.**
- **A link that's opened first thing after a crash may have to be opened again,** since the recovered
  work replaces it.
- **If another tab deletes this tab's decision,** this one shows the newest at once. That's then its own,
  so a reload keeps it. Only a tab that missed the deletion reloads to the one last opened. A tab that the
  browser has duplicated starts with its original's decision.
- **Two tabs** share their edits. If one changes a criterion whose form is open in the other, the
  form stays open and says what Save will do. If it only moves weights, the boxes of **Set all weights**
  keep what they had, and Apply replaces that move. Criteria have no ids, so a tab that has slept
  through several changes, and finds the same names in the same order, takes them for the same criteria.

## The code

In site/src, the rules are plain functions: `weights`, `criteria` and `decisions` hold what's
entered, and `scorecards`, `ranking`, `tracks` and `tipping` lead to `outcomes`. `reaches` and `races`
lead to `notes`. `weights_form` reads the numbers for all the weights, and `proportions` shares out the
points. `naming` labels the options, and `shelves` reads what's saved. `session` has the state,
including any trial, and views/ draws it. Each file's tests are beside it, and `samples` makes
decisions for them.

It uses Stet's look, data table, undo, dialogs, menus, toasts, tooltips, shortcuts and icons. It
leaves out three parts that might have fitted. The data table's `grid` edits a record's fixed fields,
and here the columns are made as the page runs. `extra/sortable` doesn't suit a table's rows, and
their order has no effect on who wins. A trial's bar isn't a toast, since that has only one button.
