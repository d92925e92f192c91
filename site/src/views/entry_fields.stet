// The field for one entry of the table, which depends on how its criterion is measured.
import icons { Icon }
import page
import ../amounts { Amount }
import ../criteria { Criterion, no, yes }
import ../wording

pub view EntryField(criterion: Criterion, entry: Amount?, label: Str, on.enter: Amount?) {
  match criterion.measure {
    :rating => <Stars entry={entry} label={label} on.enter={on.enter(value)}/>
    :yes_or_no => <YesOrNo entry={entry} label={label} on.enter={on.enter(value)}/>
    else => <NumberField
      criterion={criterion}
      entry={entry}
      label={label}
      on.enter={on.enter(value)}
    />
  }
}

// Text that can't be read stays in the field to be corrected, and the entry keeps its value.
view NumberField(criterion: Criterion, entry: Amount?, label: Str, on.enter: Amount?) {
  var unreadable: Text? = none
  live written = entry.map(amount => amounts.write(amount, unit: criterion.unit)) else ""

  task forget_typing {
    restart on entry, criterion

    @unreadable = none
  }

  fn accept(typed: Str) {
    amount = amounts.parse(typed, unit: criterion.unit)
    @unreadable = if amount is none and not typed.is_blank() { typed } else { none }
    if @unreadable is none { on.enter(amount) }
  }

  <input
    aria-label={label}
    aria-invalid={@unreadable is not none}
    autocomplete="off"
    placeholder={criterion.unit}
    value={@unreadable else @written}
    on.change={accept(value)}
    on.keydown.escape={@unreadable = none}
  />
  if @unreadable is not none {
    <small class="danger" role="alert">
      "Type a number such as 1,250.5. It's still {wording.entry(criterion, entry)}."
    </small>
  }
}

pub view Stars(entry: Amount?, label: Str, on.enter: Amount) {
  var group = page.uuid()

  <div class="stars" role="radiogroup" aria-label={label}>
    for count in 1..=5 {
      amount = criteria.stars(count)
      <label class.lit={entry is some(given) and given >= amount}>
        <input
          type="radio"
          name="stars-{@group}"
          aria-label="{label}: {count.with_noun("star", "stars")}"
          checked={entry == amount}
          on.change={on.enter(amount)}
        />
        <Icon name={icons.star}/>
      </label>
    }
  </div>
}

view YesOrNo(entry: Amount?, label: Str, on.enter: Amount?) {
  <div class="segmented" role="group" aria-label={label}>
    for (word, amount) in [("Yes", yes), ("No", no)] key word {
      <button
        class="small"
        aria-label="{label}: {word}"
        aria-pressed={entry == amount}
        on.click={on.enter(amount)}
      >
        {word}
      </button>
    }
  </div>
}
