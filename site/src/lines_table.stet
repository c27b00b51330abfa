// A month's lines, each with its corrections piled against its published figure.
import editing { Draft }
import fields
import icons { Icon }
import time { YearMonth }
import extra/data_table { column }
import widgets/dialog
import ../../share/money { Money }
import ../../share/standing { LineStanding, MonthStanding }
import ../../share/subtotals { formula_of }
import ../../share/words { month_title }
import ../../src/months
import ./amounts { plain, signed }
import ./gauge { Gauge, LevelBadge }
import ./layout { Field }
import ./parts_note { PartsNote }
import ./tables { whole_table }

data Row { line: LineStanding, corrected: Money, share_used: F64, formula: Text? }
Row is fields.Fields

pub view LinesTable(whole: MonthStanding, may_set_tolerance: Bool, may_rename: Bool) {
  var editing: Int? = none
  var renaming: Int? = none
  live names = whole.names()
  live rows = whole.lines.map(line => Row {
    line,
    corrected: line.corrected(),
    share_used: line.share_used(),
    formula: formula_of(whole.subtotals, line.position, @names),
  })

  live columns = [
    column("line.name", "Line", cell_class: "wrap"),
    column("line.published", "Published"),
    column("line.drift", "Unpublished"),
    column("corrected", "Corrected"),
    column("line.tolerance", "Tolerance"),
    column("share_used", "Drift"),
    column("level", "Status", cell_class: "card-top", has_data: false),
  ]
  live all_rows = whole_table(@rows, row => "{row.line.position}", @columns)

  <data_table.Table table={@all_rows.table} label="Lines" class="in-pane">
    view header(index, shown) {
      <data_table.Header
        table={@all_rows.table}
        index={index}
        column={shown}
        class.over-gauge={shown.field == "share_used"}
      />
    }
    view cell(row, field) {
      line = row.line
      match field {
        "line.name" => <span>
          <a href="/months/{whole.month}/lines/{line.position}">{line.name}</a>
          if may_rename {
            <button
              class="ghost icon small rename screen-only"
              aria-label="Rename {line.name}"
              on.click={@renaming = line.position}
            >
              <Icon name={icons.pencil}/>
            </button>
          }
          <PartsNote formula={row.formula}/>
        </span>
        "line.published" => "{plain(line.published)}"
        "line.drift" => <Unpublished line={line}/>
        "corrected" => "{plain(row.corrected)}"
        "line.tolerance" if may_set_tolerance => <button
          class="link"
          aria-label="Change the tolerance of {line.name}"
          on.click={@editing = line.position}
        >
          "±{plain(line.tolerance)}"
        </button>
        "line.tolerance" => "±{plain(line.tolerance)}"
        "share_used" => <Gauge line={line}/>
        else => <LevelBadge level={line.level()}/>
      }
    }
  </data_table.Table>
  if @editing is some(position) and whole.lines.get(position) is some(line) {
    <ToleranceDialog month={whole.month} line={line} on.close={@editing = none}/>
  }
  if @renaming is some(position) and whole.lines.get(position) is some(line) {
    <RenameDialog month={whole.month} line={line} on.close={@renaming = none}/>
  }
}

view Unpublished(line: LineStanding) {
  <span>
    if line.accepted_count == 0 {
      <span class="muted">"—"</span>
    } else {
      <strong>{signed(line.drift)}</strong>
    }
    if line.waiting_count > 0 {
      <small class="subline">" {signed(line.waiting_total)} waiting"</small>
    }
  </span>
}

view ToleranceDialog(month: YearMonth, line: LineStanding, on.close) {
  var draft = Draft.of(line.tolerance)
  live tried = LineStanding { ..line, tolerance: @draft.value() else line.tolerance }

  <dialog.Dialog aria-label="Change a tolerance" on.close={on.close()}>
    <form
      edits={edit @draft}
      key={line.position}
      on.submit={
        await Server.months.set_tolerance(month, line.position, form)
        on.close()
      }
    >
      <h2>"{line.name}, {month_title(month)}"</h2>
      <Field
        label="Tolerance in either direction"
        inputmode="decimal"
        value={edit @draft}
        required
        autofocus
      />
      <div class="row"><Gauge line={@tried}/><LevelBadge level={@tried.level()}/></div>
      <p class="muted">"This is for this month only, and the change goes into its history."</p>
      <footer>
        <button class="primary">"Save"</button>
        <button type="button" on.click={on.close()}>"Cancel"</button>
      </footer>
    </form>
  </dialog.Dialog>
}

view RenameDialog(month: YearMonth, line: LineStanding, on.close) {
  var draft = Draft.of(line.name)

  <dialog.Dialog aria-label="Rename a line" on.close={on.close()}>
    <form
      edits={edit @draft}
      key={line.position}
      on.submit={
        await Server.months.rename_line(month, line.position, form)
        on.close()
      }
    >
      <h2>"{line.name}, {month_title(month)}"</h2>
      <Field label="New name" autocomplete="off" value={edit @draft} autofocus/>
      <p class="muted">
        "This is for this month only, and the change goes into its history. Published editions keep the name that they have, and the next one gets the new name."
      </p>
      <footer>
        <button class="primary">"Rename"</button>
        <button type="button" on.click={on.close()}>"Cancel"</button>
      </footer>
    </form>
  </dialog.Dialog>
}
