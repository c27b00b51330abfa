// Takes a report's lines from a spreadsheet, so that nobody has to retype them.
import calls
import locale
import extra/data_table/clipboard_text
import widgets/dialog
import ../../share/pasted { PastedLine }

pub view PasteDialog(on.lines: List<PastedLine>, on.close) {
  fn use_rows(rows: Text) {
    on.lines(read_rows(rows))
    on.close()
  }

  <dialog.Dialog aria-label="Paste lines" on.close={on.close()}>
    <form on.submit={use_rows(form)}>
      <h2>"Paste lines"</h2>
      <label>
        "Copied cells"
        <textarea name="rows" class="tall" required autofocus></textarea>
      </label>
      <p class="muted">
        "Copy two or three columns, without their headings: the name, the total and, if you like, the tolerance. They replace the lines in the form."
      </p>
      <footer>
        <button class="primary">"Use these lines"</button>
        <button type="button" on.click={on.close()}>"Close"</button>
      </footer>
    </form>
  </dialog.Dialog>
}

fn read_rows(text: Str) -> List<PastedLine> {
  var lines = List<PastedLine>()
  for i, cells in clipboard_text.read(text) {
    if cells.all(cell => cell.is_blank()) { continue }
    line = pasted.read_line(cells, locale.decimal_mark())
      else fail calls.invalid("Row {i + 1} isn't a name, a total and perhaps a tolerance.")
    lines.push(line)
  }

  lines
}
