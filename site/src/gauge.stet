// Shows a line's drift against its tolerance.
import icons { Icon }
import ../../share/standing { Level, LineStanding }
import ./amounts { plain, signed }

// These are percentages of the gauge's width.
const middle = 50
const tolerance_reach = 30

// A bar grows from the middle, and leaves the shaded band when the line is flagged.
pub view Gauge(line: LineStanding) {
  live length = (line.share_used() * F64(tolerance_reach)).ceil().to_int_clamped(0, middle)
  live start = if line.drift < 0 { middle - @length } else { middle }

  <svg
    class="gauge"
    role="img"
    aria-label="{line.name}: {signed(line.drift)} of ±{plain(line.tolerance)}"
  >
    <Band reach={tolerance_reach}/>
    <rect
      class="bar {line.level().tone}"
      x="{@start}%"
      width="{@length}%"
      y="30%"
      height="40%"
      rx="2"
    />
  </svg>
}

// The range that a line tolerates, which goes `reach` percent to each side of a drawing's middle.
pub view Band(reach: Int) {
  <rect class="band" x="{middle - reach}%" width="{2 * reach}%" height="100%"/>
  <line class="edge" x1="{middle - reach}%" x2="{middle - reach}%" y2="100%"/>
  <line class="edge" x1="{middle + reach}%" x2="{middle + reach}%" y2="100%"/>
  <line class="zero" x1="{middle}%" x2="{middle}%" y2="100%"/>
}

pub view LevelBadge(level: Level) {
  <span class="badge {level.tone}">
    if level is :flagged { <Icon name={icons.flag}/> }
    {level.title}
  </span>
}
