import icons { Icon }
import ../criteria { Scale }
import ../decisions { Decision, max_criteria }
import ../outcomes { Outcome }
import ../scorecards
import ../session
import ../wording
import ./criterion_dialog { CriterionDialog }
import ./slider { Slider }

pub view WeightsPanel(decision: Decision, outcome: Outcome) {
  var is_adding = false
  var name_being_edited: Text? = none

  <section class="panel weights">
    <header>
      <hgroup>
        <h2>"How much does each thing matter?"</h2>
        <p>"The weights total 100. A track's colors show who would win there."</p>
      </hgroup>
      <button disabled={decision.criteria.size == max_criteria} on.click={@is_adding = true}>
        <Icon name={icons.plus}/>"Add a criterion"
      </button>
    </header>
    for at, scale in scorecards.scales(decision) key at {
      <div class="weight">
        <Heading decision={decision} at={at} scale={scale} on.open={@name_being_edited = value}/>
        <Slider decision={decision} outcome={outcome} at={at}/>
      </div>
    }
    if decision.weights.all.count(weight => not weight.is_locked) == 1 {
      <p class="muted">"The weights total 100, so one can only move if another is free to."</p>
    }
    if decision.criteria.size == max_criteria {
      <p class="muted">"A hundred points won't stretch to more than {max_criteria} criteria."</p>
    }
  </section>
  if @is_adding {
    <CriterionDialog decision={decision} at={none} on.close={@is_adding = false}/>
  }
  if decision.criteria.find_where(criterion => criterion.name == @name_being_edited) is some(at) {
    <CriterionDialog decision={decision} at={at} on.close={@name_being_edited = none}/>
  }
}

view Heading(decision: Decision, at: Size, scale: Scale?, on.open: Text) {
  live criterion = decision.criteria[at]
  live weight = decision.weights.all[at]

  <div class="heading">
    <div class="about">
      <h3>{@criterion.name}</h3>
      <span class="span">{wording.span(@criterion, scale)}</span>
      if wording.requirement(@criterion) is some(needed) {
        <span class="badge">"Must be {needed}"</span>
      }
    </div>
    <WeightField decision={decision} at={at}/>
    <button
      class="ghost icon small"
      aria-label="Lock {@criterion.name}"
      aria-pressed={@weight.is_locked}
      data-tip={if @weight.is_locked { "Unlock this weight" } else { "Lock this weight" }}
      on.click={session.change(it => it.set_lock(at, not it.weights.all[at].is_locked))}
    >
      <Icon name={if @weight.is_locked { icons.lock } else { icons.lock_open }}/>
    </button>
    <button
      class="ghost icon small"
      aria-label="Edit {@criterion.name}"
      data-tip="Edit, or make it a must-have"
      on.click={on.open(@criterion.name)}
    >
      <Icon name={icons.pencil}/>
    </button>
  </div>
}

// As in the table, each key takes effect at once. Anything but a whole number puts the weight back.
view WeightField(decision: Decision, at: Size) {
  live percent = decision.weights.all[at].percent
  var typed: Text? = none
  var before_typing = 0

  fn hear_text(text: Str) {
    if @typed is none { @before_typing = @percent }
    @typed = text
    target = (text.trim().to_int() else @before_typing).clamp(0, 100)
    session.change(it => it.move_weight(at, target), gesture: :sliding(at))
  }

  <input
    inputmode="numeric"
    autocomplete="off"
    aria-label="{decision.criteria[at].name} weight"
    disabled={not decision.weights.can_move(at)}
    value={@typed else "{@percent}"}
    on.input={hear_text(value)}
    on.blur={@typed = none}
    on.keydown.enter={@typed = none}
  />
}
