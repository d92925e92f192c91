import icons { Icon }
import ../criteria { Scale }
import ../decisions { Decision, max_criteria }
import ../outcomes { Outcome }
import ../scorecards
import ../state/session
import ../state/this_tab
import ../weights { Percent }
import ../wording
import ./criterion_dialog { AddCriterion, open_criterion }
import ./drafts { Draft, DraftBox }
import ./slider { Slider }
import ./steady
import ./weights_dialog { SetAllWeights }

pub view WeightsPanel(decision: Decision, outcome: Outcome) {
  <section class="panel weights">
    <header>
      <hgroup>
        <h2>"How much does each thing matter?"</h2>
        <p>"Drag a slider. Its colors show who would win at each weight."</p>
      </hgroup>
      <SetAllWeights/>
      <AddCriterion decision={decision}/>
    </header>
    for at, scale in scorecards.scales(decision) key at {
      <div class="weight">
        <Heading decision={decision} at={at} scale={scale}/>
        <Slider decision={decision} outcome={outcome} at={at}/>
      </div>
    }
    if decision.weights.all.count(weight => not weight.is_locked) == 1 {
      <p class="muted">"The weights total 100, so one can only move if another is free to."</p>
    }
    if decision.criteria.size == max_criteria {
      <p class="muted">"A hundred points won't stretch to more than {max_criteria} criteria."</p>
    }
  </section>
}

view Heading(decision: Decision, at: Size, scale: Scale?) {
  live criterion = decision.criteria[at]
  live weight = decision.weights.all[at]

  <div class="heading">
    <div class="about">
      <h3>{@criterion.name}</h3>
      <span class="span">{wording.span(@criterion, scale)}</span>
      if wording.requirement(@criterion) is some(needed) {
        <span class="badge">"Must be {needed}"</span>
      }
    </div>
    <WeightField decision={decision} at={at}/>
    <button
      class="ghost icon small"
      aria-label="Lock {@criterion.name}"
      aria-pressed={@weight.is_locked}
      data-tip={if @weight.is_locked { "Unlock this weight" } else { "Lock this weight" }}
      on.click={
        steady.hold(".weights")
        session.toggle_lock(at)
      }
    >
      <Icon name={if @weight.is_locked { icons.lock } else { icons.lock_open }}/>
    </button>
    <button
      class="ghost icon small"
      aria-label="Edit {@criterion.name}"
      data-tip="Edit, or make it a must-have"
      on.click={open_criterion(@criterion.name)}
    >
      <Icon name={icons.pencil}/>
    </button>
  </div>
}

// Anything but a whole number puts the weight back. drafts.stet compares this with an entry's box.
view WeightField(decision: Decision, at: Size) {
  var draft: Draft<Percent>? = none
  live percent = decision.weights.all[at].percent

  fn hear_text(text: Str) {
    number = text.trim().to_int()
    before = @draft?.before else @percent
    steady.hold(".weights")
    session.move_weight(at, (number else before).clamp(0, 100), gesture: :weighing(at))
    after = this_tab.decision.weights.all[at].percent
    @draft = Draft { text, is_readable: number is not none, before, after }
  }

  <DraftBox
    class="weight-box"
    inputmode="numeric"
    aria-label="{decision.criteria[at].name} weight"
    disabled={not decision.weights.can_move(at)}
    draft={edit @draft}
    current={@percent}
    written="{@percent}"
    on.type={hear_text(value)}
    on.finish={@draft = none}
  />
}
