# Tipping Point

Tipping Point is a web page for choosing among a few options, such as apartments or job offers. You
list the options and the things that matter, which it calls *criteria*, and give each criterion a
weight. The page ranks the options, and then shows how firm the result is. It paints each weight's
slider with the option that would win at every position, and names the smallest change to one weight
that would overturn the result. There's no server, and your decisions stay in your browser.

## Running it

It's written in Stet, whose pages are experimental, and it has only been tried in Chromium.

    stet run --watch    # serves it at http://127.0.0.1:8080, with Node 22.15 or later
    stet test           # runs the tests, many of which need Chromium
    stet prove          # proves the claims
    stet release        # writes the site to site/dist

## A first decision

The page opens on an example about apartments. To choose a bike instead, take these steps.

1. Press **New decision**. It starts with two options and two criteria, Cost and Gut feeling, which
   have a weight of 50 each.
2. Press **Add an option**, and fill in the table like this.

   | Option | Cost | Gut feeling |
   |-|-|-|
   | Racer | 900 | 5 stars |
   | Tourer | 600 | 4 stars |
   | Folder | 400 | 1 star |

3. Read the ranking. Tourer is first with 67.5, and Racer and Folder share second place with 50.0. The
   summary says "Tourer wins by 17.5 points".
4. See what would change that. Of the weights, the summary says "Raise the weight of Cost from 50 to 66,
   and Folder wins." Of the entries, it says "If Cost for Tourer were $776, Racer and Folder would tie."
   Under Racer, the ranking says "Would win if Cost were $599."
5. Press **Try it**, which moves Cost's slider to 66. Folder now wins by 0.9 points. Press **Undo**.
6. In the table, press the note under Racer's cost, "Wins at $599". The whole page shows the decision as
   if that were the price, and Racer wins by 0.3 points. Press **Put back**.

From there you can add criteria, each of which is a number, a rating or a yes or no. Any of them can
be a must-have. You can also lock the weights that you're sure of, type them all at once with **Set all
weights**, or press **Share** to get a second opinion.

## The rules

A rule that's **proved** holds for every decision, including any that comes from a link or from
storage. The proofs are about what the page works out. How that's drawn and worded, which edit a control
makes, and what happens between tabs are **only tested**. [Known limits](#known-limits) has the cases
where the page falls short.

### Scores and winners

These rules are proved.

- **An option that fails a must-have never wins,** now or anywhere on a slider's track. It's *ruled out*,
  and has no effect on the others' scores, or on which of them wins. Every other option is *in the running*.
- **An option that's worse than another on everything never outranks it.** Nor does one that's merely
  no better. Wherever it's in the running or wins, now or on a track, the same is true of the other.
- A number's scale runs from 0 for the worst option in the running to 100 for the best, unless you give
  it wider ends. If the two ends meet, an entry gets 100. Stars run from one to five, and answers from no to yes.
- Each entry gets points by where it lies on its scale, rounded down to a billionth of the scale. A
  blank gets none, and fails a must-have. A score is the sum of those points at the present weights.
- The ranking lists just the options in the running, each once, by score. An option's place is one more
  than the number that beat it, so those that tie share a place. The winners are those in first place.
- It takes a lead of a ten-millionth of a point to beat another option.

It's only tested that this margin keeps the rounding of points from picking a winner. The points,
places, tracks and tipping point are compared with [an exact model](site/src/exact_model.tests), on
decisions of every size with evenly spaced amounts. A second test has uneven amounts, and scores within
a few margins of each other. It's also only tested that the summary counts the blanks.

### Weights

These rules are proved.

- **The weights are whole numbers that total 100.**
- **A locked weight never moves,** whichever edit is made. So a criterion can't be removed if its weight
  would have to pass a lock. Undo isn't an edit, since it brings back an earlier decision whole.
- An unlocked weight goes just where you move it, as far as the locks allow. Moving it to where it
  already is changes no weight.

It's only tested that the other weights make room in proportion when one is moved, added or removed.
The claims would allow any way of sharing among the unlocked ones.

### Tracks and the tipping point

A result is *overturned* when a winner stops being one. Being caught up doesn't count, and breaking a
tie does. These rules are proved.

- Each position on a track has the winners that you'd get by moving its slider there, even if you drag
  it back and forth on the way. If a slider can move, the position under its needle has the present winners.
- A track's colored bands match those winners, and its marks are where the result first tips on each side.
- The summary's change of weight is one that the locks allow, and does overturn the result. No smaller
  move of one slider does. Among equally small moves, it takes the first criterion, and then the lower
  weight. If it finds none, no move of one slider overturns the result.
- A slider remarks that all are equal just when two or more options are in the running, and all have the
  same entry there, which isn't blank.
- Working out the points, the ranking, the tracks and the tipping point always ends, and never panics.

It's only tested that a locked slider shows, faintly, what it would do if it were unlocked.

### Setting all the weights

**Set all weights** opens a form with a box for each criterion, which starts at its present weight.
You type how much each matters, on any scale, such as points out of 100 or marks out of ten. The
weights are then set in proportion, so 4, 3, 2, 1 and 0 means 40, 30, 20, 10 and 0. With Rent locked at
30, typing 4, 3, 2 and 1 for the rest gives them 28, 21, 14 and 7. These rules are proved.

- **Among the unlocked weights, the larger of two numbers never gets the smaller weight, and a 0 gets 0.**
  Each is less than a point from its exact share of what the locks leave.
- Each unlocked weight's number is read from its own box. The form refuses only if one of those can't be
  read, or all are 0.
- **A number stays with the name that it was typed under,** or is cleared, however the decision changes.
  None is cleared while the criteria stay as they are.

These rules are only tested.

- The numbers are whole ones from 0 to 999, and at least one is above 0, unless the locks leave nothing
  to share. Otherwise the form stays open and says what's wrong.
- Each exact share is rounded down. The points left over go to those that lost most by that, and among
  equals to the first. So 1, 1 and 1 means 34, 33 and 33.
- Nothing changes until you press **Apply** or Enter. That's one step for Undo, or none if no weight
  changes. Cancel or Escape drops what you typed.
- A locked weight's box shows it, and can't be typed in.
- When the form sees that another tab has changed the criteria's names or locks, it follows and says so.
  A criterion gets an empty box if it's new or renamed, or if the form can't be sure that it's the same
  one. So does one that was locked when the form opened, and no longer is. If the decision is deleted,
  the form closes.

### Notes

An entry's *note* is its tipping point at the present weights, as if that one entry were retyped. For
the sole winner, it's the nearest worse amount at which it stops being a winner. For any other option,
it's the nearest better amount at which it wins alone, or for a blank, the worst that would do.

A note only looks within its entry's *reach*. A number's known amounts are its own, its column's entries
for options in the running, the must-have's limit and any given scale ends. Its *size* is the largest of
those, ignoring signs. The reach goes from zero to twice the size, and as far below zero if a known
amount is negative, but never past the largest number that can be typed. It goes in whole numbers, or
with as many decimals as a known amount needs, so a column with $1,850.50 goes in steps of $0.10. If
nothing is known, there's no reach. Stars have a size of five, and answers a size of one.

These rules are proved.

- **With a note's amount for its entry, its option wins alone or stops being a winner, as the note
  says.** No nearer amount within reach does that. The reach is as it's given above.
- No note promises a win to an option that would still be ruled out.
- An entry has a note whenever some amount within reach would do, unless it's a blank of the sole
  winner's, or there's nothing to compare. That means that no entry at all is filled in, so an option
  that's alone can have notes.
- **If an option has no note, and no blank that the ranking warns of, none of its own entries would do
  it.** No amount within reach, better or worse, makes a sole winner lose or another option win alone, and
  nor does any amount in a blank that has no reach.
- **A ruled-out option's entries have no say in another option's notes,** apart from counting as
  something to compare.
- Of any list of notes, the *closest call* is the one whose change is the smallest share of its entry's
  size, and the first of any equals. A blank counts as no change.

It's only tested that the summary gives the closest call of all, and the ranking gives each option's own.
So is the choice among these sentences, one of which the ranking gives to an option that has no note.

| The option | What the ranking says |
|-|-|
| A sole winner with a blank under a number, which could stretch the scale | "It has a blank, and filling that in might make it lose." |
| Any other sole winner | "No one entry of its own, within reach, would make it lose." |
| Another option in the running, with a blank that has no reach | "It has a blank, and filling that in might make it win." |
| Any other option | "No one entry of its own, within reach, would make it win." |

### Trials

Pressing a note starts a *trial*, in which the whole page, notes included, shows the decision as if that
entry were so. The compiler checks that starting one stores nothing. These rules are only tested.

- **The tried amount is never saved, shared or seen by another tab until you press Keep.**
- **Put back** and Undo end the trial without a trace.
- Changes to weights and locks are real, and the trial goes on. Any other edit puts it back first, and so
  do Redo, reloading, opening another decision, and a change to this one in another tab.
- Editing the tried entry is an ordinary edit of the real one. So Escape or a typing mistake goes back to
  the real amount, and a click on the tried stars or answer chooses them, and doesn't clear the entry.
- If the trial's bar would cover the tried entry, the page scrolls just far enough to show both.

### Entries and names

There can be up to 8 options and 16 criteria. Two names count as the same if they differ only by ASCII
capitals or the spaces around them. These rules are proved.

- Editing an option, an entry, a criterion or a lock leaves the question and the other names, entries
  and locks alone. But changing a criterion between a number, a rating and a yes or no clears its own
  entries. A new criterion is unlocked.
- No two criteria have the same name, so a name always picks out just one.
- Options may share a name, but no two get labels that count as the same. An option's color is added, as
  in "Maple Street (blue)", just when its name is also another option's name or label.

These rules are only tested.

- A number can be typed as `1850`, `$1,850.50` or `120k`, with up to three decimals after a point. The
  page refuses `1,5` and `12€50`. It also refuses euros in a column of `$`, and `120k` in a column of `$k`.
- If the unit is just a currency sign, an amount that isn't whole is shown with at least two decimals.
- To clear stars or an answer, you click the chosen one again, or press Backspace or Delete. That's
  always a step of its own for Undo. The stars that a must-have asks for can't be cleared.

### Saves, links and tabs

Two saves at the same instant, a crash and an older release can each bring an exception, which Known
limits gives. Apart from those, these rules are proved.

- A new decision gets an id of its own. Adding, saving or deleting one leaves the others alone, along
  with any damaged ones that were set aside.
- **A tab starts with the decision that it remembers, whenever that's still saved,** and otherwise with
  the one that was last opened in any tab, if that is.
- **Once a damaged save has been split into decisions, each that can be read is kept,** in its order and
  with an id of its own. The rest are counted and set aside.

These rules are only tested, as are splitting a save, reading a decision and writing it back.

- Each edit is saved in the browser at once, and other tabs show it.
- A tab remembers its own decision through a reload. If another tab deletes that decision, this one shows
  the newest at once, which is then its own.
- If another tab changes a criterion whose form is open, the form stays open and says what Save will do.
- **Share** makes a link that holds the whole decision. Opening it adds a copy, even for its sender.
- A link remembers the last slide, so that its tracks are the sender's. If that has been edited and doesn't
  lead to the link's weights, it's forgotten and the weights are kept.
- In a link or a save from the first release, a criterion's repeated name is read as "Cost again".
- The page says how many saved decisions couldn't be read. The next save sets their text aside in the
  browser, after which a reload ends the warning. That text is in `set_aside` under the key `decisions`,
  or under `decisions.unread` if none could be read.

### Undo, clicks and fingers

These rules are only tested.

- Undo works until you reload, open another decision, or change this one in another tab.
- **Ctrl+Z does just what the Undo button does, and Ctrl+Shift+Z what Redo does,** wherever the cursor
  is. But if the cursor's box holds text that can't be read, Ctrl+Z only drops that text. An empty weight
  counts as such. While a form is open, the keys only reach the typing in the form's own box.
- **A double click or tap that closes a form does just what one click does.** For three quarters of a
  second after a click in a form, another at the same spot can't reach the page behind it. The same spot
  means within 16 pixels each way, or 48 for a finger. That goes for questions, the menu, toasts and a
  trial's bar too. Nor does a double click on a note press the Keep that appears under it.
- **A swipe that scrolls the page changes nothing,** wherever it starts. A finger on a track sets its
  weight only if it sets off more sideways than up or down, or lifts without having moved.
- A slider or field stays put while it's used. When the sentences above it change length, the page scrolls
  by as much, or at the very top or bottom it gains a little margin.

### What else the rules rest on

The claims share a few short definitions with the code, which are only tested, so read them as part of the
claims. Among them are `meets_must_haves`, `is_no_worse`, `can_move`, `is_same_name`, `needs_color`,
`has_entries`, `Reach.has`, `is_closer_than` and the weights' form's `read_number`. It's also only tested
that the rest of the page never panics, including the search for notes.

Some things are checked as the page runs. Each edit checks that its option or criterion exists, and that
an entry suits its criterion. A link or a saved decision is refused if its weights don't total 100, its
entries don't fit, or it repeats a color or a criterion's name.

Three things have only been tried by hand. Saved decisions outlast a browser's crash, the site can be
served from any folder, and a touch that stops a gliding page isn't a tap. A tab that the browser has
duplicated should start with its original's decision, but that has no test.

## Known limits

The results have these limits.

- **A hopeless option can pick the winner,** since it can stretch a scale. Add an apartment at $2,600,
  120 min, 500 sq ft, 1 star and yes. It scores 0.0, but Garden House overtakes Maple Street, and nothing
  says why. A narrow scale also makes a small gap look large. Giving a criterion a wide scale prevents both.
- **Rounding the weights can make a track change hands all along its length,** even where the options are
  all equal. "Cats allowed" does so while you try "Wins at $2,160". The track shows that as it is.
- A note changes one entry at a time, so two small changes together may do what no note shows.
- A note only looks at its own option's fate, though an entry can stretch a scale and so decide between
  two other options.

Saves, links and tabs have these.

- **If two tabs save at the same instant, one save can be lost.** So links that are opened together can
  replace each other, and a tab then shows another link's decision.
- **A link that's opened first thing after a crash has to be opened again.** The recovered work replaces it,
  though the page still says "This is your own copy of a shared decision."
- **Share during a trial sends the real entry,** so your friend may see another winner than you do. The
  form doesn't mention that.
- New decision in two tabs opens the same one, if the first is still untouched. Each can then overwrite
  the other.
- What's set aside can't be restored from the page, and a tab on an older release drops `set_aside` when
  it saves.

Set all weights has these, if another tab changes the decision while it's open.

- **A number can land on another criterion.** Criteria have no ids, so a tab that has slept through
  several changes, and finds the same names in the same order, takes them for the same criteria.
- If the other tab only moves weights, the boxes keep what they had, and Apply undoes that move without a word.
- A box that the other tab locks and then unlocks gets its old number back, and isn't emptied.

Typing and display have these.

- **Some units are guessed at.** `€1,900` in a column of `USD` is accepted as 1,900 USD, and `120k` in a
  column of `kEUR` or `$000` as 120,000 of them.
- An amount that's too large, which is over about nine quadrillion, is called "Not a number".
- A weight's own box drops `40%` or `12.5` without a word. That can leave Undo a step that changes
  nothing, and so can Escape in an entry. Whatever could have been redone is then gone.
- Two options can read alike, if their names differ only by a doubled space.
- A note gets two lines, and the end of a longer one is cut off, though its trial's bar has it all.
- On a phone, a link's toast can partly cover Cancel and Apply in a form of 16 criteria.
- Printing cuts off the right of the table. On upright Letter paper, the example loses the end of its last
  column, and a seventh criterion is missing altogether.

## The code

The code is in site/src, in three layers. Tests are beside the files that they test, and `app.tests` has
those of the whole page, including the decision above. They share `helpers`, which works the page, and
`samples`, which makes decisions. `exact_model` and `notes_model` are slow versions of the rules to compare with.

**The rules** are plain functions at the top of that folder, with their claims.

| Files | What they do |
|-|-|
| `amounts`, `criteria`, `weights`, `decisions`, `examples` | They hold what's entered, and make the edits. |
| `scorecards`, `ranking`, `tracks`, `tipping`, `outcomes` | They work out who wins, now and along each slider. |
| `reaches`, `races`, `search`, `notes`, `closest_calls` | They find each entry's note, and the closest of those. |
| `assurances`, `ruled_out` | The first has what can be promised of an option with no note. The second, a part of `notes`, proves that a ruled-out option has no say in the notes. |
| `criterion_form`, `weights_form`, `proportions` | They read the two forms, and share out the weights. |
| `naming`, `wording`, `summary` | They put the results into words. |
| `shelves`, `links` | They read and write saves and links. |

**The state** is in state/. `this_tab` opens, saves and deletes decisions. Its part `saves` has the storage
and its warnings, and its part `choice` remembers which decision is open. `history` has the steps for Undo,
and `trials` has the amount that's being tried. Every edit, trial and step goes through `session`.

**The views** are in views/, and `app.stet` puts them together. Most draw one piece of the page. `drafts`
has the box for typing a number, `handle` tells a slide from a swipe, `double_clicks` drops stray clicks,
`undo_keys` hears Ctrl+Z, and `steady` keeps the control that's in use from moving.

The page uses Stet's look, data table, undo, dialogs, menus, toasts, tooltips, shortcuts and icons. It
leaves out three parts that might have fitted. The data table's `grid` edits a record's fixed fields,
and here the columns are made as the page runs. `extra/sortable` doesn't suit a table's rows, and
their order has no effect on who wins. A trial's bar isn't a toast, since that has only one button.
