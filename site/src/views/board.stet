// One decision's weights, results and table.
import ../decisions { Decision }
import ../notes
import ../outcomes
import ./criterion_dialog { CriterionDialog }
import ./options_panel { OptionsPanel }
import ./score_chart { ScoreChart }
import ./standings { Standings }
import ./verdict { Verdict }
import ./weights_panel { WeightsPanel }

pub view Board(decision: Decision) {
  live outcome = outcomes.work_out(decision)
  live all_notes = notes.work_out(decision)

  // An empty decision begins with its table, which stays put while it's being filled in.
  var is_table_first = not decision.has_entries()

  <div class="board">
    if @is_table_first {
      <OptionsPanel decision={decision} outcome={@outcome} notes={@all_notes}/>
    }
    <div class="weighing">
      <WeightsPanel decision={decision} outcome={@outcome}/>
      <div class="results">
        <Verdict decision={decision} outcome={@outcome} notes={@all_notes}/>
        <section class="panel" aria-label="Results">
          <Standings decision={decision} outcome={@outcome} notes={@all_notes}/>
          if decision.has_entries() and @outcome.standings.size > 1 {
            <ScoreChart decision={decision} outcome={@outcome}/>
          }
        </section>
      </div>
    </div>
    if not @is_table_first {
      <OptionsPanel decision={decision} outcome={@outcome} notes={@all_notes}/>
    }
  </div>
  <CriterionDialog decision={decision}/>
}
