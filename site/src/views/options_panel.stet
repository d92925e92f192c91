// The table in which the options and their entries are typed.
import fields
import icons { Icon }
import extra/data_table { Column }
import ../amounts { Amount }
import ../criteria { full_points }
import ../decisions { Decision, Option }
import ../naming
import ../notes { Note }
import ../outcomes { Outcome }
import ../scorecards { Scorecard }
import ../state/history { Gesture }
import ../state/session
import ../state/this_tab
import ../state/trials
import ./criterion_dialog { AddCriterion, open_criterion }
import ./entry_fields { EntryField }
import ./entry_note { EntryNote, note_id }
import ./steady

pub data Row { option: Size, id: Text }
pub Row is fields.Fields

// A criterion's column is named by its position.
fn columns_for(decision: Decision) -> List<Column> {
  var columns: List<Column> = [data_table.column("name", "Option", has_data: false)]
  for at, criterion in decision.criteria {
    columns.push(data_table.column("{at}", criterion.name, has_data: false))
  }

  columns
}

fn rows_for(options: [Option]) -> List<Row> {
  List.filled_by(options.size, option => Row { option, id: options[option].color.name })
}

fn add_option() {
  color = this_tab.decision.free_color() else return
  session.change(it => it.add_option(""))
  Window.focus("name-{color.name}")
}

pub view OptionsPanel(decision: Decision, outcome: Outcome, notes: [Note]) {
  live labels = naming.labels(decision)
  live columns = columns_for(decision)
  live rows = rows_for(decision.options)
  live table = data_table.table(@rows, row => row.id, @columns)

  <section class="panel options" tabindex="-1">
    <header>
      <hgroup>
        <h2>"What do you know about each option?"</h2>
        <p>"The bar under an entry is its place on the common scale, from 0 to 100."</p>
      </hgroup>
      <button disabled={decision.free_color() is none} on.click={add_option()}>
        <Icon name={icons.plus}/>"Add an option"
      </button>
      <AddCriterion decision={decision}/>
    </header>
    <data_table.Table
      table={@table}
      label="Options"
      empty="There are no options yet."
      class="pin-first"
    >
      view header(index, column) {
        <th scope="col">
          if index == 0 { {column.label} } else { <ColumnName name={column.label}/> }
        </th>
      }
      view cell(row, field) {
        option = row.option
        own = decision.options.get(option) else return
        if field.to_int() is some(at) {
          <EntryCell
            decision={decision}
            card={outcome.cards[option]}
            note={notes.first_where(it => it.option == option and it.at == at)}
            label={@labels[option]}
            option={option}
            at={at}
          />
        } else {
          <NameCell own={own} label={@labels[option]} option={option}/>
        }
      }
    </data_table.Table>
    if decision.free_color() is none {
      <p class="muted">"Eight options is as many as the colors can tell apart."</p>
    }
  </section>
}

view ColumnName(name: Str) {
  <button
    class="plain column-name"
    aria-label="Edit the column {name}"
    on.click={open_criterion(name)}
  >
    {name}<Icon name={icons.pencil}/>
  </button>
}

view NameCell(own: Option, label: Str, option: Size) {
  <div class="name-cell option-{own.color.name}">
    <span class="swatch"></span>
    <input
      id="name-{own.color.name}"
      aria-label="Name of option {option + 1}"
      autocomplete="off"
      maxlength="40"
      placeholder={label}
      value={own.name}
      on.input={
        steady.hold(".options")
        session.change(it => it.rename_option(option, value), gesture: :naming(option))
      }
    />
    <button
      class="ghost icon small"
      aria-label="Remove {label}"
      data-tip="Remove this option"
      on.click={session.change(it => it.remove_option(option))}
    >
      <Icon name={icons.x}/>
    </button>
  </div>
}

view EntryCell(
  decision: Decision,
  card: Scorecard,
  note: Note?,
  label: Str,
  option: Size,
  at: Size,
) {
  live own = decision.options[option]
  live criterion = decision.criteria[at]
  live is_tried = trials.current is some(tried) and tried.option == option and tried.at == at
  live real = if @is_tried {
    this_tab.decision.options[option].entries[at]
  } else {
    @own.entries[at]
  }

  // Clearing stars or an answer is a step of its own, so that Undo brings back what was cleared.
  fn enter(entry: Amount?) {
    is_own_step = entry is none and not @criterion.measure.is_number()
    gesture: Gesture? = if is_own_step { none } else { :entering(option, at) }
    steady.hold(".options")
    session.change(it => it.set_entry(option, at, entry), gesture: gesture)
  }

  <div class="entry-cell option-{@own.color.name}" class.tried={@is_tried}>
    if @is_tried { <strong>"Trying"</strong> }
    <EntryField
      criterion={@criterion}
      entry={@own.entries[at]}
      real={@real}
      label="{@criterion.name} for {label}"
      on.enter={enter(value)}
    />
    <div class="standing">
      if card.is_eligible {
        percent = (card.points[at] * 100 + full_points / 2) / full_points
        <span class="meter"><span style.width="{percent}%"></span></span>
        <span class="points">"{percent}"</span>
      } else if not @criterion.accepts(@own.entries[at]) {
        <span class="danger">"Fails the must-have"</span>
      }
    </div>
    <EntryNote
      id={note_id(option, at)}
      criterion={@criterion}
      note={note}
      label="{@criterion.name} for {label}"
    />
  </div>
}
