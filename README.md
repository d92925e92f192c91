# Tipping Point

A page for choosing among a few options, such as apartments or job offers. It ranks them by what
matters to you, paints each weight's slider with the option that would win at every position, and
names the smallest change to one weight that would overturn the result.

It's written in Stet, whose pages are experimental, and has only been tried in Chromium. There's no
server.

    stet run --watch    # serves it, with Node 22.15 or later
    stet test           # some of the tests need Chromium
    stet prove
    stet release        # writes the site to site/dist

## Using it

1. It opens on an example. Drag a slider into another color, or press **Try it** in the summary.
2. Press **New decision**, name your options, and add criteria. Each is a number, a rating or a yes
   or no, and any can be a must-have. Numbers can be typed as `1850`, `$1,850.50` or `120k`.
3. Set the weights, and lock those that you're sure of.

Decisions are saved in the browser. **Share** makes a link that gives someone a copy of their own.
Ctrl+Z undoes, until you reload, open another decision, or change anything in another tab.

## The rules that it keeps

These are proved for every decision, in any calculation that finishes. That none panics is only
tested. Most of the claims are gathered in [outcomes.stet](site/src/outcomes.stet) and
[weights.stet](site/src/weights.stet).

- **An option that fails a must-have never wins,** now or anywhere on a track. It isn't ranked, and
  every other option is.
- **An option that's worse than another on everything never outranks it.** Nor does one that's merely
  no better. It can't be in the running, or win anywhere on a track, unless the other is too.
- **The weights are whole numbers that total 100,** including any that come from a link or storage.
- **A locked weight never moves,** whichever edit is made. An unlocked one goes just where it's
  asked, as far as the locks allow. Undo isn't an edit: it brings back an earlier decision whole.
- The winners are the options in the running with the highest weighted score.
- Each position of a track holds the winners that moving its slider there would give, and the way
  that the slider got there makes no difference.
- The tipping point does overturn the result, and no smaller move of one slider does. If there's
  none, no move of one slider does.

These are only tested:

- The points that each amount gets. It's only proved that a worse amount never gets more. Winners,
  tracks and tipping points are also compared with an exact model on generated decisions.
- The short definitions that the claims share with the code, such as `meets_must_haves`,
  `is_no_worse` and `can_move`. Read those as part of the claims.
- That the other weights make room in proportion.
- All that's drawn and worded: the bands of color and their marks, the ranking, the chart and the
  summary's sentences.
- That each control makes the right edit, and reading numbers, saving, links and undo.

## What the brief left open

- **The scale.** A number runs from 0 for the worst option to 100 for the best, and they all get 100
  if they're equal. Ruled-out options have no say in that. This makes a small gap look large, and a
  new option can reorder the others. To prevent both, give the criterion a wide scale of its own.
  Stars always run from one to five.
- **A blank** scores 0 and fails a must-have. The summary counts the blanks.
- **Ties** share a place. Scores less than a ten-millionth of a point apart tie, so that rounding
  can't pick a winner.
- **Overturning** means that a winner stops being one. Being caught up doesn't count, and breaking a
  tie does. Of two changes as small, the summary names the first criterion's, and then the lower.
- **Whole numbers** can make a close race change hands more than once near a crossing. The track
  shows that as it is.
- **A locked slider** shows faintly what it would do if unlocked, and the summary never suggests it.
  A criterion can't be removed if its weight would have to pass a lock.
- **Limits.** There can be 8 options and 16 criteria. Numbers have up to three decimals, after a
  point. `1,5` is refused, and not guessed at.

## The code

In site/src, the rules are plain functions: `weights`, `criteria` and `decisions` hold what's
entered, and `scorecards`, `ranking`, `tracks` and `tipping` lead to `outcomes`. `session` has the
state, and views/ draws it. Each file's tests are beside it.

It uses Stet's look, data table, undo, dialogs, menus, toasts, tooltips, shortcuts and icons. It
leaves out two parts that might have fitted. The data table's `grid` edits a record's fixed fields,
and here the columns are made as the page runs. `extra/sortable` doesn't suit a table's rows, and
their order has no effect on who wins.
