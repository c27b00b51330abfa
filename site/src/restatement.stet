// How an edition differs from the one before it. A preview and a published edition share these, so
// the controller approves just what readers will see.
import fields
import extra/data_table { column }
import ../../share/entry { Entry }
import ../../share/money { Money }
import ../../share/subtotals { Subtotal, formula_of }
import ../../src/records { Figure }
import ./amounts { plain, signed }
import ./parts_note { PartsNote }
import ./tables { whole_table }

// `was` is the line's figure in the previous edition.
data Restated {
  name: Text,
  previous_edition_name: Text,
  formula: Text?,
  was: Money,
  change: Money,
  now: Money,
}

Restated is fields.Fields

// `previous` has the figures of the edition before, as that one named them.
pub view Restatement(edition: Int, previous: [Figure], figures: [Figure], subtotals: [Subtotal]) {
  live names = figures.map(it => Text(it.line_name))
  live lines = List.filled_by(figures.size, line => Restated {
    name: @names[line],
    previous_edition_name: previous[line].line_name,
    formula: formula_of(subtotals, line, @names),
    was: previous[line].amount,
    change: figures[line].amount - previous[line].amount,
    now: figures[line].amount,
  })

  live all_columns = [
    column("name", "Line", sortable: false, cell_class: "wrap"),
    column("was", "Edition {edition - 1}", sortable: false),
    column("change", "Change", sortable: false),
    column("now", "Edition {edition}", sortable: false),
  ]
  live columns = @all_columns.filter(it => edition > 1 or it.field is "name" | "now")
  live all_rows = whole_table(@lines, line => line.name, @columns)

  <data_table.Table table={@all_rows.table} label="Figures">
    view cell(line, field) {
      match field {
        "name" => <span>
          is_renamed = line.previous_edition_name != line.name
          <span class.spaced={is_renamed}>{line.name}</span>
          if is_renamed {
            <small class="subline">
              " was “"
              <span class="spaced">{line.previous_edition_name}</span>
              "” in edition {edition - 1}"
            </small>
          }
          <PartsNote formula={line.formula}/>
        </span>
        "was" => <span class="muted">{plain(line.was)}</span>
        "change" => if line.change == 0 {
          <span class="muted">"—"</span>
        } else {
          "{signed(line.change)}"
        }
        else => <span class.restated={line.change != 0}>{plain(line.now)}</span>
      }
    }
  </data_table.Table>
}

pub view IncludedCorrections(entries: [Entry]) {
  <h3>"{entries.size.with_noun("correction", "corrections")} in this edition"</h3>
  <ul class="list included">
    for it in entries {
      <li>
        <div class="written">
          {it.finding.reason}
          <small>
            " " <a href="/corrections/{it.number}">"#{it.number}"</a> " · {it.line_name} "
          </small>
        </div>
        <span class="amount">{signed(it.finding.amount)}</span>
      </li>
    }
  </ul>
}
