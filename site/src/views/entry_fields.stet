// The field for one entry of the table, which depends on how its criterion is measured.
import icons { Icon }
import page
import ../amounts { Amount }
import ../criteria { Criterion, no, yes }
import ./drafts { Draft, DraftBox }

// `entry` is what's shown. It's the same as `real`, except while an amount is being tried here.
pub view EntryField(
  criterion: Criterion,
  entry: Amount?,
  real: Amount?,
  label: Str,
  on.enter: Amount?,
) {
  is_tried = entry != real

  match criterion.measure {
    :rating => <Stars entry={entry} is_tried={is_tried} label={label} on.enter={on.enter(value)}/>
    :yes_or_no => <YesOrNo
      entry={entry}
      is_tried={is_tried}
      label={label}
      on.enter={on.enter(value)}
    />
    else => <NumberField
      key={criterion.name}
      unit={criterion.unit}
      entry={entry}
      real={real}
      label={label}
      on.enter={on.enter(value)}
    />
  }
}

fn complaint_about(text: Str, unit: Str) -> Text? {
  if text.is_blank() or amounts.parse(text, unit: unit) is not none { return none }
  if amounts.has_too_many_decimals(text, unit) {
    "At most three decimals."
  } else {
    "Not a number."
  }
}

// Text that can't be read stays to be corrected. drafts.stet compares this with a weight's box.
view NumberField(unit: Str, entry: Amount?, real: Amount?, label: Str, on.enter: Amount?) {
  var draft: Draft<Amount?>? = none
  var complaint: Text? = none
  var is_finished = false
  live is_refused = @is_finished and @draft is not none
  live written = entry.map(amount => amounts.write(amount, unit: unit))

  fn hear_text(text: Str) {
    (@complaint, @is_finished) = (complaint_about(text, unit), false)
    is_readable = @complaint is none
    before = if @draft is some(draft) { draft.before } else { real }
    after = if is_readable { amounts.parse(text, unit: unit) } else { before }
    @draft = Draft { text, is_readable, before, after }
    on.enter(after)
  }

  fn finish() {
    @is_finished = true
    if @draft is some(draft) and draft.is_readable { @draft = none }
  }

  <DraftBox
    class="amount-box"
    aria-label={label}
    aria-invalid={@is_refused}
    size="8"
    placeholder={unit}
    draft={edit @draft}
    current={entry}
    written={@written else ""}
    on.type={hear_text(value)}
    on.finish={finish()}
    on.keydown.escape={if @draft.take() is some(dropped) { on.enter(dropped.before) }}
  />
  if @is_refused and @complaint is some(complaint) {
    <small class="danger" role="alert">"{complaint} Still {@written else "blank"}."</small>
  }
}

// What's only being tried hasn't been chosen, so a click on it doesn't clear the entry.
fn toggled(entry: Amount?, is_tried: Bool, clicked: Amount) -> Amount? {
  if entry == clicked and not is_tried { none } else { clicked }
}

fn is_erasing(press: KeyEvent) -> Bool { press.key is "Backspace" | "Delete" }

// The chosen star gets no change event, so these hear clicks, which the arrow keys send too.
pub view Stars(entry: Amount?, label: Str, is_tried: Bool = false, on.enter: Amount?) {
  var group = page.uuid()

  <div
    class="stars"
    role="radiogroup"
    aria-label={label}
    on.keydown={if is_erasing(event) { on.enter(none) }}
  >
    for count in 1..=5 {
      amount = criteria.stars(count)
      <label class.lit={entry is some(given) and given >= amount}>
        <input
          type="radio"
          name="stars-{@group}"
          aria-label="{label}: {count.with_noun("star", "stars")}"
          checked={entry == amount}
          on.click={on.enter(toggled(entry, is_tried, amount))}
        />
        <Icon name={icons.star}/>
      </label>
    }
  </div>
}

view YesOrNo(entry: Amount?, label: Str, is_tried: Bool, on.enter: Amount?) {
  <div
    class="segmented"
    role="group"
    aria-label={label}
    on.keydown={if is_erasing(event) { on.enter(none) }}
  >
    for (word, amount) in [("Yes", yes), ("No", no)] key word {
      <button
        class="small"
        aria-label="{label}: {word}"
        aria-pressed={entry == amount}
        on.click={on.enter(toggled(entry, is_tried, amount))}
      >
        {word}
      </button>
    }
  </div>
}
