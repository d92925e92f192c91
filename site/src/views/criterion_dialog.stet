// The dialog that adds, changes or removes a criterion.
import icons { Icon }
import widgets/dialog
import ../criteria { Criterion, Measure }
import ../criterion_form { Form, Problem }
import ../decisions { Decision, max_criteria }
import ../state/session
import ../state/this_tab
import ./entry_fields { Stars }

table describe(measure: Measure) -> (Str, Str) {
  :more_is_better => ("More is better", "A number, like salary")
  :less_is_better => ("Less is better", "A number, like rent")
  :rating         => ("A rating", "One to five stars")
  :yes_or_no      => ("Yes or no", "Yes is better")
}

// One that's being changed is kept as it was, since another tab may move, change or remove it.
type Subject = new_criterion | existing(Criterion)

var subject: Subject? = none

pub fn open_criterion(name: Str) {
  at = this_tab.decision.find_criterion(name) else panic("its button was drawn")
  @subject = :existing(this_tab.decision.criteria[at])
}

pub view AddCriterion(decision: Decision) {
  <button disabled={decision.criteria.size == max_criteria} on.click={@subject = :new_criterion}>
    <Icon name={icons.plus}/>"Add a criterion"
  </button>
}

pub view CriterionDialog(decision: Decision) {
  // Each decision has a dialog of its own, which mustn't take over the last one's form.
  task start_closed { @subject = none }

  match @subject {
    none => {}
    some(:new_criterion) => <Editor decision={decision} opened={none} on.close={@subject = none}/>
    some(:existing(was)) => <Editor decision={decision} opened={was} on.close={@subject = none}/>
  }
}

// `opened` is the criterion as it was when the form opened, or none for a new one.
view Editor(decision: Decision, opened: Criterion?, on.close) {
  live at: Size? = if opened is some(was) { decision.find_criterion(was.name) } else { none }
  live existing: Criterion? = @at.map(position => decision.criteria[position])
  live title = if opened is none { "Add something that matters" } else { "Change what matters" }
  var form = opened.map(criterion => Form(criterion)) else Form {}
  var problem: Problem? = none

  fn save() {
    taken = decision.criteria.filter(other => other != @existing).map(other => other.name)
    criterion = @form.criterion(taken) catch found {
      @problem = found
      return
    }

    if @at is none and decision.criteria.size == max_criteria {
      @problem = :no_room
      return
    }

    match @at {
      some(position) => session.change(it => it.replace_criterion(position, criterion))
      none => session.change(it => it.add_criterion(criterion))
    }

    on.close()
  }

  <dialog.AlertDialog role="dialog" aria-label={@title} on.close={on.close()}>
    <form autocomplete="off" on.submit={save()} on.input={@problem = none}>
      <h2>{@title}</h2>
      <label>"Name" <input autofocus maxlength="40" value={edit @form.name}/></label>
      <MeasureChoice measure={edit @form.measure}/>
      if @existing is some(was) and not was.measure.shares_entries_with(@form.measure) {
        <p class="alert warning">"This will clear what you've entered for {was.name}."</p>
      }
      if @form.measure.is_number() { <NumberSettings form={edit @form}/> }
      <MustHave form={edit @form}/>
      if opened is some(was) and @existing != opened {
        <p class="alert warning" role="alert">
          if @existing is none {
            "Another tab has renamed or removed {was.name}. Saving will add this as a new criterion."
          } else {
            "Another tab has changed {was.name}. Saving will replace that change."
          }
        </p>
      }
      if @problem is some(problem) { <p class="alert danger" role="alert">{problem.message}</p> }
      <footer>
        if @at is some(position) {
          <Removal decision={decision} at={position} on.remove={on.close()}/>
        }
        <button type="button" on.click={on.close()}>"Cancel"</button>
        <button class="primary">"Save"</button>
      </footer>
    </form>
  </dialog.AlertDialog>
}

view MeasureChoice(edit measure: Measure) {
  <div class="measures" role="radiogroup" aria-label="How it's measured">
    for choice in Measure.all {
      (label, hint) = describe(choice)
      <label>
        <input
          type="radio"
          name="measure"
          aria-label={label}
          checked={@measure == choice}
          on.change={@measure = choice}
        />
        <span>{label}<small>{hint}</small></span>
      </label>
    }
  </div>
}

view NumberSettings(edit form: Form) {
  <div class="number-settings">
    <label>"Unit" <input maxlength="12" placeholder="$, min" value={edit @form.unit}/></label>
    <label>"Scale from" <input placeholder="automatic" value={edit @form.scale_from}/></label>
    <label>"Scale to" <input placeholder="automatic" value={edit @form.scale_to}/></label>
    <small>
      "The worst option scores 0 and the best 100, however close they are. "
      "Give a wider scale to keep a small gap small."
    </small>
  </div>
}

view MustHave(edit form: Form) {
  <label>
    <input
      type="checkbox"
      role="switch"
      aria-label="It's a must-have"
      checked={edit @form.is_must_have}
    />
    <span>
      "It's a must-have"<small>"An option that falls short, or is left blank, can't win."</small>
    </span>
  </label>
  if not @form.is_must_have { return }
  match @form.measure {
    :more_is_better => <label>"At least" <input value={edit @form.limit}/></label>
    :less_is_better => <label>"At most" <input value={edit @form.limit}/></label>
    :rating => <div class="row">
      "At least"
      <Stars
        entry={@form.least_stars}
        label="At least"
        on.enter={if value is some(stars) { @form.least_stars = stars }}
      />
    </div>
    :yes_or_no => {}
  }
}

view Removal(decision: Decision, at: Size, on.remove) {
  fn remove() {
    session.change(it => it.remove_criterion(at))
    on.remove()
  }

  <div class="removal">
    if decision.criteria.size == 1 {
      <small>"The last one can't be removed."</small>
    } else if decision.weights.without(at) is none {
      <small>"To remove it, its weight and one other must be unlocked."</small>
    } else {
      <button type="button" class="ghost danger" on.click={remove()}>"Remove"</button>
    }
  </div>
}
