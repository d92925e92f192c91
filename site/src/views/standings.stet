import icons { Icon }
import ../criteria { full_points }
import ../decisions { Decision }
import ../naming
import ../notes { Note }
import ../outcomes { Outcome }
import ../ranking { Standing }
import ../scorecards { Scorecard }
import ../summary
import ../wording

pub view Standings(decision: Decision, outcome: Outcome, notes: [Note]) {
  live labels = naming.labels(decision)
  live calls = List.filled_by(decision.options.size, option => {
    summary.own_closest_call(decision, outcome, notes, option)
  })

  <ol aria-label="Ranking">
    for standing in outcome.standings {
      <Ranked
        decision={decision}
        labels={@labels}
        standing={standing}
        card={outcome.cards[standing.option]}
        call={@calls[standing.option]}
      />
    }
  </ol>
  <ul aria-label="Ruled out">
    for i, option in decision.options if not outcome.cards[i].is_eligible {
      <li class="ruled-out">
        <span class="place"><Icon name={icons.ban}/></span>
        <span class="name">"{@labels[i]} is ruled out"</span>
        <small>{summary.objections(decision, option).join(" ")}</small>
        if @calls[i] is some(call) { <p class="closest">{call}</p> }
      </li>
    }
  </ul>
  if decision.options.is_empty() { <p class="muted">"Your options will be ranked here."</p> }
}

// What one criterion adds to a score.
data Piece { part: Int, label: Text }

// The pointer gets one piece's label, and the keyboard gets them all at one stop.
view Ranked(decision: Decision, labels: [Text], standing: Standing, card: Scorecard, call: Text?) {
  live option = decision.options[standing.option]
  live pieces = List.filled_by(decision.criteria.size, at => {
    percent = decision.weights.all[at].percent
    part = percent * card.points[at]
    Piece { part, label: "{decision.criteria[at].name}: {wording.points(part)} of {percent}" }
  })

  live breakdown = @pieces.map(piece => piece.label).join(", ")

  <li class="ranked option-{@option.color.name}">
    <span class="place">"{standing.place}"</span>
    <span class="name">{labels[standing.option]}</span>
    <span class="score">{wording.points(standing.score)}</span>
    <div class="bar" role="img" tabindex="0" aria-label={@breakdown} data-tip={@breakdown}>
      for at, piece in @pieces key at {
        <div style.width="{F64(piece.part) / F64(full_points)}%" data-tip={piece.label}></div>
      }
    </div>
    if summary.outclassed_by(decision, @option) is some(rival) {
      <small>"{labels[rival]} matches or beats it on everything."</small>
    }
    if call is some(text) { <p class="closest">{text}</p> }
  </li>
}
