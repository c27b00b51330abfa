// The unpublished corrections that reach a line, one upon another, against its tolerance.
import ../../share/entry { Entry }
import ../../share/money { Money, Tolerance }
import ../../share/standing { is_beyond }
import ./amounts { plain, signed }
import ./gauge { Band }

// A correction, and the running total before and after it.
data Layer { entry: Entry, start: Money, end: Money }

fn layers_of(entries: [Entry], signs: [Int]) -> List<Layer> {
  var layers = List<Layer>(), total: Money = 0
  for it in entries {
    sign = signs[it.finding.line]
    if sign == 0 { continue }
    end = total + it.finding.amount * sign
    layers.push(Layer { entry: it, start: total, end })
    total = end
  }

  layers
}

// Returns how far from the middle an amount is drawn, as a percentage of the width. `extent` is the
// furthest amount, which gets 45 so as to leave a margin.
fn offset(amount: Money, extent: Money) -> Int {
  if extent == 0 { return 0 }
  (F64(amount.units) / F64(extent.units) * 45.0).round().to_int_clamped(-45, 45)
}

// Those that are waiting come last, as outlines, to show where the line is heading. `entries` are
// the whole month's, and `signs` says how those of each line reach this one.
pub view Pile(entries: [Entry], signs: [Int], is_subtotal: Bool, tolerance: Tolerance) {
  live layers = layers_of(
    entries.filter(it => it.stage is :accepted) + entries.filter(it => it.stage is :waiting),
    signs,
  )
  live extent: Money = max(@layers.map(it => it.end.abs()).max() else 0, tolerance)
  live reach = offset(tolerance, @extent)

  if @layers.is_empty() {
    <p class="empty">"Nothing has piled up against this figure."</p>
  } else {
    <div class="card pile">
      <div class="layer heading muted" aria-hidden="true">
        <span>"Correction"</span>
        <span class="amount">
          if is_subtotal { "Effect" } else { "Amount" }
        </span>
        <svg><text x="50%" y="65%" text-anchor="middle">"Tolerance ±{plain(tolerance)}"</text></svg>
        <span class="amount">"Running total"</span>
      </div>
      for layer in @layers key layer.entry.number row_height 56 {
        <LayerRow
          layer={layer}
          names_line={is_subtotal}
          is_over={is_beyond(layer.end, tolerance)}
          extent={@extent}
          reach={@reach}
        />
      }
    </div>
  }
}

view LayerRow(layer: Layer, names_line: Bool, is_over: Bool, extent: Money, reach: Int) {
  live shown = layer.entry
  live left = offset(min(layer.start, layer.end), extent)
  live right = offset(max(layer.start, layer.end), extent)

  <div class="layer" class.waiting={@shown.stage is :waiting}>
    <div>
      <a class="excerpt" href="/corrections/{@shown.number}">{@shown.finding.reason}</a>
      <small class="subline">
        "#{@shown.number} · "
        if names_line { "{signed(@shown.finding.amount)} on {@shown.line_name} · " }
        "{@shown.author} · {@shown.stage.title}"
      </small>
    </div>
    <span class="amount">{signed(layer.end - layer.start)}</span>
    <svg role="img" aria-label="From {signed(layer.start)} to {signed(layer.end)}">
      <Band reach={reach}/>
      <rect
        class="bar"
        class.danger={is_over}
        x="{50 + @left}%"
        width="{max(@right - @left, 1)}%"
        y="30%"
        height="40%"
        rx="2"
      />
    </svg>
    <strong class="amount" class.danger={is_over}>{signed(layer.end)}</strong>
  </div>
}
