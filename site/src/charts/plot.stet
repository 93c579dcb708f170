// Where things go on a chart of values against months. Floats are used here, and only for drawing.
import ../rules/month { Month }

pub data Point { month: Month, value: F64 }

pub type Style = main | provisional | doubtful | other | faint | other_doubtful

// Each stroke is drawn without lifting the pen.
pub data Line { label: Text, style: Style, strokes: List<List<Point>> }

// The room that's left round the plot for the axes' labels.
pub const left = 56.0
const right = 16.0
const top = 10.0
const bottom = 24.0

// The values run from `low` to `high`, which are both multiples of `step`.
pub data Frame {
  width: F64,
  height: F64,
  first: Month,
  last: Month,
  low: F64,
  high: F64,
  step: F64,
}

// It's none if there's nothing to draw.
pub fn Frame.around(lines: [Line], width: F64, height: F64) -> Frame? {
  points = lines.flat_map(line => line.strokes.flat_map(stroke => stroke))
  first = try points.map(point => point.month).min()
  last = max(try points.map(point => point.month).max(), first.plus(12))
  least = (try points.min_by(point => point.value)).value
  most = (try points.max_by(point => point.value)).value

  step = round_step(max(most - least, most / 50) / 5)
  low = (least / step).floor() * step
  high = max((most / step).ceil() * step, low + step)
  Frame { width, height, first, last, low, high, step }
}

// The first of 1, 2, 5, 10, 20 and so on that's large enough.
fn round_step(wanted: F64) -> F64 {
  var scale = 1.0
  while 5 * scale < wanted { scale *= 10 }
  if scale >= wanted { scale } else if 2 * scale >= wanted { 2 * scale } else { 5 * scale }
}

pub fn Frame.x(self, month: Month) -> F64 {
  left + (@width - left - right) * F64(month.count - @first.count) / F64(@last.count - @first.count)
}

pub fn Frame.y(self, value: F64) -> F64 {
  top + (@height - top - bottom) * (@high - value) / (@high - @low)
}

pub fn Frame.levels(self) -> List<F64> {
  count = ((@high - @low) / @step).round().to_int_clamped(0, 10)
  List.filled_by(count + 1, n => @low + F64(n) * @step)
}

// The Januaries that get a label, which are never more than eight.
pub fn Frame.januaries(self) -> List<Month> {
  from = @first.plus(11).year()
  count = @last.year() - from + 1
  stride = max(count.ceil_div(8), 1)
  List.filled_by(count.ceil_div(stride), n => Month.of(from + n * stride, 1))
}

// An SVG path. Each stroke begins with a line to its own start, so that a lone point is a dot.
pub fn Frame.path(self, line: Line) -> Text {
  var path = ""
  for stroke in line.strokes {
    for at, point in stroke {
      place = "{@x(point.month).to_fixed(1)} {@y(point.value).to_fixed(1)}"
      path.add(if at == 0 { "M{place}h0" } else { "L{place}" })
    }
  }

  path
}

// Adds a level stretch, joined to the one before if that ends where this begins.
pub fn Line.add_step(edit self, from: Month, until: Month, value: F64) {
  ends = [Point { month: from, value }, Point { month: until, value }]
  if @strokes.last()?.last()?.month == from {
    @strokes[@strokes.size - 1].extend(ends)
  } else {
    @strokes.push(ends)
  }
}

// Adds a month's value, and leaves a gap if the month before it has none.
pub fn Line.add_month(edit self, month: Month, value: F64) {
  point = Point { month, value }
  if @strokes.last()?.last()?.month == month.plus(-1) {
    @strokes[@strokes.size - 1].push(point)
  } else {
    @strokes.push([point])
  }
}
