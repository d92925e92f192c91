import icons { Icon }
import ../criteria { full_points }
import ../decisions { Decision }
import ../outcomes { Outcome }
import ../ranking { Standing }
import ../scorecards { Scorecard }
import ../summary
import ../wording

pub view Standings(decision: Decision, outcome: Outcome) {
  <ol aria-label="Ranking">
    for standing in outcome.standings {
      <Ranked decision={decision} standing={standing} card={outcome.cards[standing.option]}/>
    }
  </ol>
  <ul aria-label="Ruled out">
    for at, option in decision.options if not outcome.cards[at].is_eligible {
      <li class="ruled-out">
        <span class="place"><Icon name={icons.ban}/></span>
        <span class="name">"{option.label()} is ruled out"</span>
        <small>{summary.objections(decision, option).join(" ")}</small>
      </li>
    }
  </ul>
  if decision.options.is_empty() { <p class="muted">"Your options will be ranked here."</p> }
}

// The bar has a piece for what each criterion adds to the score.
view Ranked(decision: Decision, standing: Standing, card: Scorecard) {
  live option = decision.options[standing.option]

  <li class="ranked option-{@option.color.name}">
    <span class="place">"{standing.place}"</span>
    <span class="name">{@option.label()}</span>
    <span class="score">{wording.points(standing.score)}</span>
    <div class="bar" aria-hidden="true">
      for at, weight in decision.weights.all key at {
        part = weight.percent * card.points[at]
        <div
          style.width="{F64(part) / F64(full_points)}%"
          data-tip="{decision.criteria[at].name}: {wording.points(part)} of {weight.percent}"
        ></div>
      }
    </div>
    if summary.outclassed_by(decision, @option) is some(rival) {
      <small>"{rival.label()} matches or beats it on everything."</small>
    }
  </li>
}
