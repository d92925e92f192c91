import icons { Icon }
import ../criteria { Scale }
import ../decisions { Decision, max_criteria }
import ../outcomes { Outcome }
import ../scorecards
import ../state/session
import ../state/this_tab
import ../wording
import ./criterion_dialog { AddCriterion, open_criterion }
import ./slider { Slider }
import ./steady
import ./undo_keys
import ./weights_dialog { SetAllWeights }

pub view WeightsPanel(decision: Decision, outcome: Outcome) {
  <section class="panel weights">
    <header>
      <hgroup>
        <h2>"How much does each thing matter?"</h2>
        <p>"Drag a slider. Its colors show who would win at each weight."</p>
      </hgroup>
      <SetAllWeights/>
      <AddCriterion decision={decision}/>
    </header>
    for at, scale in scorecards.scales(decision) key at {
      <div class="weight">
        <Heading decision={decision} at={at} scale={scale}/>
        <Slider decision={decision} outcome={outcome} at={at}/>
      </div>
    }
    if decision.weights.all.count(weight => not weight.is_locked) == 1 {
      <p class="muted">"The weights total 100, so one can only move if another is free to."</p>
    }
    if decision.criteria.size == max_criteria {
      <p class="muted">"A hundred points won't stretch to more than {max_criteria} criteria."</p>
    }
  </section>
}

view Heading(decision: Decision, at: Size, scale: Scale?) {
  live criterion = decision.criteria[at]
  live weight = decision.weights.all[at]

  <div class="heading">
    <div class="about">
      <h3>{@criterion.name}</h3>
      <span class="span">{wording.span(@criterion, scale)}</span>
      if wording.requirement(@criterion) is some(needed) {
        <span class="badge">"Must be {needed}"</span>
      }
    </div>
    <WeightField decision={decision} at={at}/>
    <button
      class="ghost icon small"
      aria-label="Lock {@criterion.name}"
      aria-pressed={@weight.is_locked}
      data-tip={if @weight.is_locked { "Unlock this weight" } else { "Lock this weight" }}
      on.click={
        steady.hold(".weights")
        session.toggle_lock(at)
      }
    >
      <Icon name={if @weight.is_locked { icons.lock } else { icons.lock_open }}/>
    </button>
    <button
      class="ghost icon small"
      aria-label="Edit {@criterion.name}"
      data-tip="Edit, or make it a must-have"
      on.click={open_criterion(@criterion.name)}
    >
      <Icon name={icons.pencil}/>
    </button>
  </div>
}

// As in the table, each key takes effect at once. Anything but a whole number puts the weight back.
view WeightField(decision: Decision, at: Size) {
  live percent = decision.weights.all[at].percent
  var typed: Text? = none
  var before_typing = 0
  var after_typing = 0

  // A finger on a slider, or another tab, can move the weight while this has the focus.
  task give_way_to_other_moves {
    restart on @percent

    if @percent != @after_typing { @typed = none }
  }

  fn hear_text(text: Str) {
    if @typed is none { @before_typing = @percent }
    @typed = text
    target = (text.trim().to_int() else @before_typing).clamp(0, 100)
    steady.hold(".weights")
    session.move_weight(at, target, gesture: :sliding(at))
    @after_typing = this_tab.decision.weights.all[at].percent
  }

  fn finish_before_undo(key: KeyEvent) {
    step = undo_keys.step_for(key) else return
    text = @typed.take() else return
    if step == :undo and text.trim().to_int() is none { undo_keys.use_up(key) }
  }

  <input
    inputmode="numeric"
    autocomplete="off"
    aria-label="{decision.criteria[at].name} weight"
    disabled={not decision.weights.can_move(at)}
    value={@typed else "{@percent}"}
    on.input={hear_text(value)}
    on.blur={@typed = none}
    on.keydown={finish_before_undo(event)}
    on.keydown.enter={@typed = none}
  />
}
