// The field for one entry of the table, which depends on how its criterion is measured.
import icons { Icon }
import page
import ../amounts { Amount }
import ../criteria { Criterion, no, yes }
import ./undo_keys

// `entry` is what's shown. It's the same as `real`, except while an amount is being tried here.
pub view EntryField(
  criterion: Criterion,
  entry: Amount?,
  real: Amount?,
  label: Str,
  on.enter: Amount?,
) {
  is_tried = entry != real

  match criterion.measure {
    :rating => <Stars entry={entry} is_tried={is_tried} label={label} on.enter={on.enter(value)}/>
    :yes_or_no => <YesOrNo
      entry={entry}
      is_tried={is_tried}
      label={label}
      on.enter={on.enter(value)}
    />
    else => <NumberField
      key={criterion.name}
      unit={criterion.unit}
      entry={entry}
      real={real}
      label={label}
      on.enter={on.enter(value)}
    />
  }
}

// What's in a number's field while it's being edited, and the real entry from before that began.
data Draft { text: Text, unit: Text, before: Amount? }

fn Draft.is_readable(self) -> Bool {
  @text.is_blank() or amounts.parse(@text, unit: @unit) is not none
}

fn Draft.entry(self) -> Amount? {
  if @is_readable() { amounts.parse(@text, unit: @unit) } else { @before }
}

fn Draft.complaint(self) -> Str {
  if amounts.has_too_many_decimals(@text, @unit) {
    "At most three decimals."
  } else {
    "Not a number."
  }
}

// Each key takes effect at once. If that waited for the focus to leave, the results above would
// change size in the middle of the next click, and make it miss. Text that can't be read stays to
// be corrected, and meanwhile the entry is what it was before.
view NumberField(unit: Str, entry: Amount?, real: Amount?, label: Str, on.enter: Amount?) {
  var draft: Draft? = none
  var is_finished = false
  live written = entry.map(amount => amounts.write(amount, unit: unit))

  task give_way_to_undo {
    restart on entry

    if @draft is some(draft) and draft.entry() != entry { @draft = none }
  }

  fn hear_text(text: Str) {
    typed = Draft { text, unit, before: if @draft is some(draft) { draft.before } else { real } }
    (@draft, @is_finished) = (typed, false)
    on.enter(typed.entry())
  }

  fn finish() {
    @is_finished = true
    if @draft is some(draft) and draft.is_readable() { @draft = none }
  }

  // Only text that can't be read is still a draft once it's finished.
  fn finish_before_undo(key: KeyEvent) {
    step = undo_keys.step_for(key) else return
    finish()
    if step == :undo and @draft.take() is not none { undo_keys.use_up(key) }
  }

  <input
    aria-label={label}
    aria-invalid={@is_finished and @draft is not none}
    autocomplete="off"
    size="8"
    placeholder={unit}
    value={@draft?.text else @written else ""}
    on.input={hear_text(value)}
    on.blur={finish()}
    on.keydown={finish_before_undo(event)}
    on.keydown.enter={finish()}
    on.keydown.escape={if @draft.take() is some(dropped) { on.enter(dropped.before) }}
  />
  if @is_finished and @draft is some(draft) {
    <small class="danger" role="alert">"{draft.complaint()} Still {@written else "blank"}."</small>
  }
}

// What's only being tried hasn't been chosen, so a click on it doesn't clear the entry.
fn toggled(entry: Amount?, is_tried: Bool, clicked: Amount) -> Amount? {
  if entry == clicked and not is_tried { none } else { clicked }
}

fn is_erasing(press: KeyEvent) -> Bool { press.key is "Backspace" | "Delete" }

// The chosen star gets no change event, so these hear clicks, which the arrow keys send too.
pub view Stars(entry: Amount?, label: Str, is_tried: Bool = false, on.enter: Amount?) {
  var group = page.uuid()

  <div
    class="stars"
    role="radiogroup"
    aria-label={label}
    on.keydown={if is_erasing(event) { on.enter(none) }}
  >
    for count in 1..=5 {
      amount = criteria.stars(count)
      <label class.lit={entry is some(given) and given >= amount}>
        <input
          type="radio"
          name="stars-{@group}"
          aria-label="{label}: {count.with_noun("star", "stars")}"
          checked={entry == amount}
          on.click={on.enter(toggled(entry, is_tried, amount))}
        />
        <Icon name={icons.star}/>
      </label>
    }
  </div>
}

view YesOrNo(entry: Amount?, label: Str, is_tried: Bool, on.enter: Amount?) {
  <div
    class="segmented"
    role="group"
    aria-label={label}
    on.keydown={if is_erasing(event) { on.enter(none) }}
  >
    for (word, amount) in [("Yes", yes), ("No", no)] key word {
      <button
        class="small"
        aria-label="{label}: {word}"
        aria-pressed={entry == amount}
        on.click={on.enter(toggled(entry, is_tried, amount))}
      >
        {word}
      </button>
    }
  </div>
}
