// A line chart of values against months.
import ../charts/plot { Frame, Line }

const usual_width = 480.0
const height = 220.0

// `width` is in the chart's own units, and should be near its usual width in pixels.
pub view Chart(label: Str, lines: [Line], width: F64 = usual_width) {
  frame = Frame.around(lines, width, height) else return
  drawn = lines.filter(line => not line.strokes.is_empty())

  <figure class="chart" class.broad={width > usual_width}>
    <svg viewBox="0 0 {width} {height}" role="img" aria-label={label}>
      for at, level in frame.levels() key at {
        <line
          class="rule"
          x1={plot.left}
          x2={frame.x(frame.last)}
          y1={frame.y(level)}
          y2={frame.y(level)}
        />
        <text class="level" x={plot.left - 8} y={frame.y(level) + 4}>{short(level)}</text>
      }
      for january in frame.januaries() key january.count {
        <line
          class="rule"
          x1={frame.x(january)}
          x2={frame.x(january)}
          y1={frame.y(frame.low)}
          y2={frame.y(frame.low) + 5}
        />
        <text class="year" x={frame.x(january)} y={height - 4}>"{january.year()}"</text>
      }
      for at, line in drawn key at {
        <path class="line style-{line.style.name}" d={frame.path(line)}/>
      }
    </svg>
    <figcaption>
      for at, line in drawn key at {
        <span>
          <svg viewBox="0 0 24 8" aria-hidden="true">
            <path class="line style-{line.style.name}" d="M2 4H22"/>
          </svg>
          {line.label}
        </span>
      }
    </figcaption>
  </figure>
}

// There's only room for six digits.
fn short(level: F64) -> Text {
  if level >= 1_000_000 { return "{level / 1_000_000}m" }
  level.round().to_int_clamped(0, 1_000_000).with_commas()
}
