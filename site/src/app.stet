import site
import widgets/tooltips
import ./session
import ./views/weights_panel { WeightsPanel }

const config = site.Config { base: "./" }

view Page() {
  <div class="page">
    <main>
      <h1>{session.decision.question}</h1>
      <WeightsPanel decision={session.decision} outcome={session.outcome}/>
    </main>
    <tooltips.Tooltips/>
  </div>
}
