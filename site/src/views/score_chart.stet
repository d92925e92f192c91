// Every option's score along one slider. The line on top is the color of the track there.
import ../criteria { full_points }
import ../decisions { Decision }
import ../outcomes { Outcome }
import ../tracks

const width = 380.0
const height = 124.0

fn x_of(position: Int) -> F64 { F64(position) * width / 100.0 }

fn y_of(score: Int) -> F64 {
  (height - F64(score) / F64(full_points) * height / 100.0).round_to(1)
}

fn path_through(scores: [Size]) -> Text {
  List.filled_by(scores.size, position => "{x_of(position)},{y_of(scores[position])}").join(" ")
}

pub view ScoreChart(decision: Decision, outcome: Outcome) {
  var chosen: Size = 0
  live at = if @chosen < decision.criteria.size { @chosen } else { 0 }

  task follow_the_slider {
    restart on decision.weights

    @chosen = decision.weights.last_moved() else return
  }

  <figure>
    <figcaption>
      "Scores at every weight of"
      <select aria-label="Criterion to chart" value={@at} on.change={@chosen = value}>
        for position, criterion in decision.criteria key position {
          <option value="{position}">{criterion.name}</option>
        }
      </select>
    </figcaption>
    <Plot decision={decision} outcome={outcome} at={@at}/>
  </figure>
}

view Plot(decision: Decision, outcome: Outcome, at: Size) {
  live lines = tracks.score_lines(outcome.cards, decision.weights.with_lock(at, false), at)
  live now = x_of(decision.weights.all[at].percent)

  <svg
    viewBox="-26 -8 {width + 38.0} {height + 26.0}"
    role="img"
    aria-label="Each option's score, as the weight of {decision.criteria[at].name} goes from 0 to 100"
  >
    for level in 0..=100 by 50 {
      y = y_of(level * full_points)
      <line class="grid" x1="0" x2={width} y1={y} y2={y}/>
      <text x="-7" y={y + 3.5} text-anchor="end">"{level}"</text>
    }
    for position in 0..=100 by 25 {
      <text x={x_of(position)} y={height + 16.0} text-anchor="middle">"{position}"</text>
    }
    for line in @lines {
      <polyline
        class="option-{decision.options[line.option].color.name}"
        points={path_through(line.scores)}
      />
    }
    <line class="now" x1={@now} x2={@now} y1="0" y2={height}/>
    // The winner is drawn last, so that it's on top.
    for standing in outcome.standings.reversed() {
      color = decision.options[standing.option].color
      <circle class="option-{color.name}" cx={@now} cy={y_of(standing.score)} r="4"/>
    }
  </svg>
}
