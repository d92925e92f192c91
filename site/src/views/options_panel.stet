// The table in which the options and their entries are typed.
import fields
import icons { Icon }
import extra/data_table { Column }
import ../amounts { Amount }
import ../criteria { full_points }
import ../decisions { Decision, Option }
import ../naming
import ../notes { Note }
import ../outcomes { Outcome }
import ../scorecards { Scorecard }
import ../state/history { Gesture }
import ../state/session
import ../state/this_tab
import ../state/trials
import ./criterion_dialog { AddCriterion, open_criterion }
import ./entry_fields { EntryField }
import ./entry_note { EntryNote, note_id }
import ./steady

pub data Row { at: Size, id: Text }
pub Row is fields.Fields

// A criterion's column is named by its position.
fn columns_for(decision: Decision) -> List<Column> {
  var columns: List<Column> = [data_table.column("name", "Option", has_data: false)]
  for at, criterion in decision.criteria {
    columns.push(data_table.column("{at}", criterion.name, has_data: false))
  }

  columns
}

fn rows_for(options: [Option]) -> List<Row> {
  List.filled_by(options.size, at => Row { at, id: options[at].color.name })
}

fn add_option() {
  color = this_tab.decision.free_color() else return
  session.change(it => it.add_option(""))
  Window.focus("name-{color.name}")
}

pub view OptionsPanel(decision: Decision, outcome: Outcome, notes: [Note]) {
  live labels = naming.labels(decision)
  live columns = columns_for(decision)
  live rows = rows_for(decision.options)
  live table = data_table.table(@rows, row => row.id, @columns)

  <section class="panel options" tabindex="-1">
    <header>
      <hgroup>
        <h2>"What do you know about each option?"</h2>
        <p>"The bar under an entry is its place on the common scale, from 0 to 100."</p>
      </hgroup>
      <button disabled={decision.free_color() is none} on.click={add_option()}>
        <Icon name={icons.plus}/>"Add an option"
      </button>
      <AddCriterion decision={decision}/>
    </header>
    <data_table.Table
      table={@table}
      label="Options"
      empty="There are no options yet."
      class="pin-first"
    >
      view header(index, column) {
        <th scope="col">
          if index == 0 { {column.label} } else { <ColumnName name={column.label}/> }
        </th>
      }
      view cell(row, field) {
        option = decision.options.get(row.at) else return
        if field.to_int() is some(column) {
          <EntryCell
            decision={decision}
            card={outcome.cards[row.at]}
            note={notes.first_where(it => it.option == row.at and it.criterion == column)}
            label={@labels[row.at]}
            row={row.at}
            column={column}
          />
        } else {
          <NameCell option={option} label={@labels[row.at]} at={row.at}/>
        }
      }
    </data_table.Table>
    if decision.free_color() is none {
      <p class="muted">"Eight options is as many as the colors can tell apart."</p>
    }
  </section>
}

view ColumnName(name: Str) {
  <button
    class="plain column-name"
    aria-label="Edit the column {name}"
    on.click={open_criterion(name)}
  >
    {name}<Icon name={icons.pencil}/>
  </button>
}

view NameCell(option: Option, label: Str, at: Size) {
  <div class="name-cell option-{option.color.name}">
    <span class="swatch"></span>
    <input
      id="name-{option.color.name}"
      aria-label="Name of option {at + 1}"
      autocomplete="off"
      maxlength="40"
      placeholder={label}
      value={option.name}
      on.input={
        steady.hold(".options")
        session.change(it => it.rename_option(at, value), gesture: :naming(at))
      }
    />
    <button
      class="ghost icon small"
      aria-label="Remove {label}"
      data-tip="Remove this option"
      on.click={session.change(it => it.remove_option(at))}
    >
      <Icon name={icons.x}/>
    </button>
  </div>
}

view EntryCell(
  decision: Decision,
  card: Scorecard,
  note: Note?,
  label: Str,
  row: Size,
  column: Size,
) {
  live option = decision.options[row]
  live criterion = decision.criteria[column]
  live is_tried =
    trials.current is some(tried) and tried.option == row and tried.criterion == column
  live real = if @is_tried {
    this_tab.decision.options[row].entries[column]
  } else {
    @option.entries[column]
  }

  // Clearing stars or an answer is a step of its own, so that Undo brings back what was cleared.
  fn enter(entry: Amount?) {
    is_own_step = entry is none and not @criterion.measure.is_number()
    gesture: Gesture? = if is_own_step { none } else { :entering(row, column) }
    steady.hold(".options")
    session.change(it => it.set_entry(row, column, entry), gesture: gesture)
  }

  <div class="entry-cell option-{@option.color.name}" class.tried={@is_tried}>
    if @is_tried { <strong>"Trying"</strong> }
    <EntryField
      criterion={@criterion}
      entry={@option.entries[column]}
      real={@real}
      label="{@criterion.name} for {label}"
      on.enter={enter(value)}
    />
    <div class="standing">
      if card.is_eligible {
        percent = (card.points[column] * 100 + full_points / 2) / full_points
        <span class="meter"><span style.width="{percent}%"></span></span>
        <span class="points">"{percent}"</span>
      } else if not @criterion.accepts(@option.entries[column]) {
        <span class="danger">"Fails the must-have"</span>
      }
    </div>
    <EntryNote
      id={note_id(row, column)}
      criterion={@criterion}
      note={note}
      label="{@criterion.name} for {label}"
    />
  </div>
}
