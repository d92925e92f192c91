import site
import widgets/tooltips
import ./decisions { Decision }
import ./outcomes
import ./session
import ./views/options_panel { OptionsPanel }
import ./views/standings { Standings }
import ./views/verdict { Verdict }
import ./views/weights_panel { WeightsPanel }

const config = site.Config { base: "./" }

view Page() {
  <div class="page">
    <main>
      <h1>{session.decision.question}</h1>
      <Board decision={session.decision}/>
    </main>
    <tooltips.Tooltips/>
  </div>
}

view Board(decision: Decision) {
  live outcome = outcomes.work_out(decision)

  <div class="board">
    <Verdict decision={decision} outcome={@outcome}/>
    <WeightsPanel decision={decision} outcome={@outcome}/>
    <section class="panel" aria-label="Results">
      <Standings decision={decision} outcome={@outcome}/>
    </section>
    <OptionsPanel decision={decision} outcome={@outcome}/>
  </div>
}
