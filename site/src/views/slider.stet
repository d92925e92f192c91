// A weight's slider. Its handle lies unseen over the painted track, and takes the pointer and keys.
import ../decisions { Decision }
import ../naming
import ../outcomes { Outcome }
import ../scorecards
import ../state/history
import ../state/session
import ../tipping
import ../tracks { Band, Track }
import ../wording
import ./handle { Handle }
import ./steady

// Each position from 0 to 100 has an equal part of the track.
fn across(positions: Int) -> F64 { F64(positions) * 100.0 / 101.0 }

// A locked slider shows, faintly, what it could do if it were unlocked.
fn shown_track(decision: Decision, outcome: Outcome, at: Size) -> Track {
  if not decision.weights.all[at].is_locked { return outcome.tracks[at] }
  tracks.paint(outcome.cards, decision.weights.with_lock(at, false), at)
}

pub view Slider(decision: Decision, outcome: Outcome, at: Size) {
  live percent = decision.weights.all[at].percent
  live track = shown_track(decision, outcome, at)
  live labels = naming.labels(decision)
  live can_move = decision.weights.can_move(at)
  live remark_id: HtmlName? = if scorecards.are_all_equal(decision, at) {
    "all-equal-{at}"
  } else {
    none
  }

  if @remark_id is some(id) {
    <p class="remark" id={id}>
      "All in the running are equal here, so this only shifts the other weights."
    </p>
  }
  <div class="slider" class.held={not @can_move}>
    <div class="track" aria-hidden="true">
      for band in tracks.bands(@track) {
        <PaintedBand decision={decision} labels={@labels} band={band} needle={@percent}/>
      }
    </div>
    <Handle
      class="handle"
      percent={@percent}
      aria-label="{decision.criteria[at].name} slider"
      aria-valuetext="{@percent}: {wording.who_wins(decision, outcome.winners)}"
      aria-describedby={@remark_id}
      disabled={not @can_move}
      on.grab={history.end_gesture()}
      on.slide={
        steady.hold(".weights")
        session.move_weight(at, value, gesture: :weighing(at))
      }
    />
    <div class="needle" style.left="{across(@percent)}%"></div>
    for position in tipping.tips_on_each_side(outcome.tracks[at], @percent, outcome.winners) {
      is_below = position < @percent
      <p
        class="tip-mark"
        class.below={is_below}
        class.smallest={outcome.tip is some(tip) and tip.at == at and tip.to == position}
        style.left="{across(if is_below { position + 1 } else { position })}%"
      >
        <span class="sr-only">"{wording.who_wins(decision, @track[position])} at "</span>
        "{position}"
      </p>
    }
  </div>
}

// A band's name goes on whichever side of the needle has more room. These are percents of the band.
fn label_margins(band: Band, needle: Int) -> (Int, Int) {
  (before, after) = (needle - band.from, band.to - needle)
  if before < 0 or after < 0 { return (0, 0) }
  size = before + 1 + after
  if after > before { ((before + 1) * 100 / size, 0) } else { (0, (after + 1) * 100 / size) }
}

// Options that tie each get a stripe.
view PaintedBand(decision: Decision, labels: [Text], band: Band, needle: Int) {
  live margins = label_margins(band, needle)

  <div class="band" style.width="{across(band.to - band.from + 1)}%">
    for winner in band.winners {
      <div class="stripe option-{decision.options[winner].color.name}">
        if band.winners.size == 1 {
          <span style.margin-left="{@margins.0}%" style.margin-right="{@margins.1}%">
            {labels[winner]}
          </span>
        }
      </div>
    }
  </div>
}
