import icons { Icon }
import ../criteria { Scale }
import ../decisions { Decision }
import ../outcomes { Outcome }
import ../scorecards
import ../session
import ../wording
import ./slider { Slider }

pub view WeightsPanel(decision: Decision, outcome: Outcome) {
  <section class="panel weights">
    <header>
      <hgroup>
        <h2>"How much does each thing matter?"</h2>
        <p>"Share out 100. Each track is colored by who would win if you slid it there."</p>
      </hgroup>
    </header>
    for at, scale in scorecards.scales(decision) key at {
      <div class="weight">
        <Heading decision={decision} at={at} scale={scale}/>
        <Slider decision={decision} outcome={outcome} at={at}/>
      </div>
    }
    if decision.weights.all.count(weight => not weight.is_locked) == 1 {
      <p class="muted">"The weights total 100, so one can only move if another is free to."</p>
    }
  </section>
}

view Heading(decision: Decision, at: Size, scale: Scale?) {
  live criterion = decision.criteria[at]
  live weight = decision.weights.all[at]

  <div class="heading">
    <div class="about">
      <h3>{@criterion.name}</h3>
      <span class="span">{wording.span(@criterion, scale)}</span>
      if wording.requirement(@criterion) is some(needed) {
        <span class="badge">"Must be {needed}"</span>
      }
    </div>
    <input
      inputmode="numeric"
      aria-label="{@criterion.name} weight"
      disabled={not decision.weights.can_move(at)}
      value={Int(@weight.percent)}
      on.change={session.move_weight(at, value.clamp(0, 100))}
    />
    <button
      class="ghost icon small"
      aria-label="Lock {@criterion.name}"
      aria-pressed={@weight.is_locked}
      data-tip={if @weight.is_locked { "Unlock this weight" } else { "Lock this weight" }}
      on.click={session.change(it => it.set_lock(at, not it.weights.all[at].is_locked))}
    >
      <Icon name={if @weight.is_locked { icons.lock } else { icons.lock_open }}/>
    </button>
  </div>
}
