// Charts that share one time axis, with a cursor that keeps pace with the crane.
import markup
import ../moves { Move, Pose }
import ../report { centimeters, pulse_name }
import ../trolley { quarters_in_a_full_push }
import ./footage { Footage, Shot, thin_out, widest_sway }
import ./svg { Area, Change, Reel, Section, section_width }

// In pixels: the room for a chart's title above it, and for its labels to the left.
const title_height = 30.0
const gutter = 76.0

// The charts are laid out in quarters of a full push.
const full_push = F64(quarters_in_a_full_push)

// How far the lever turns for each quarter of the strongest push.
const degrees_per_quarter = 9.0

data Chart { area: Area, reel: Reel }

fn Chart.new(height: F64, reel: Reel) -> Chart {
  Chart { area: Area { x: gutter, y: title_height, width: section_width - gutter, height }, reel }
}

fn Chart.x(self, seconds: F64) -> F64 { @area.x + @area.width * seconds / @reel.seconds }
fn Chart.rule(self, class: Str, y: F64) -> Html { svg.line(class, @area.x, y, @area.right(), y) }

fn label(y: F64, words: Str) -> Html { svg.text("small quiet end", gutter - 6.0, y + 4.0, words) }

fn Chart.finish(self, title: Str, remark: Str, layers: [Html]) -> Section {
  cursor = svg.line("cursor", @area.x, @area.y, @area.x, @area.bottom())
  drawing = Html.join([
    svg.section_title(title, remark),
    svg.rect("plot", @area),
    Html.join(layers),
    @reel.slide(@area.width, cursor),
  ])
  Section { height: @area.bottom(), drawing }
}

// The lever's setting at the start of the move and at each end of each pulse.
fn lever_changes(move: Move) -> List<Change> {
  var ticks = move.run.pulses().flat_map(pulse => [pulse.start, pulse.end]).sorted()
  ticks.dedup()
  [Change { seconds: 0.0, amount: 0.0 }] + ticks.map(tick => Change {
    seconds: move.seconds(move.start(:traverse) + tick),
    amount: F64(move.run.state(tick).lever),
  })
}

// The lever turns about the origin, and points at its chart.
const lever_gate: Html = "<path class='gate' d='M0 0L43.7 -31.7A54 54 0 0 1 43.7 31.7Z'/>"
const lever_handle: Html = """
  <path class='handle' d='M0 0H51'/><circle class='knob solid' cx='51' r='8'/>
  <circle class='steel' r='6'/>
  """

// The acceleration that takes a lever all the way over: a planned full push, or an attempt's
// strongest pulse if that's more. So all the levers have the same scale.
fn strongest_push(footage: Footage) -> F64 {
  var strongest = 0.0
  for shot in footage.shots {
    run = shot.move.run
    for pulse in run.pulses() {
      strongest = max(strongest, run.acceleration(pulse.lever).abs())
    }
  }

  strongest
}

pub fn lever(move: Move, footage: Footage) -> Section {
  reel = footage.reel
  chart = Chart(72.0, reel)
  neutral = chart.area.middle_y()
  quarters = full_push * move.run.acceleration(1).abs() / strongest_push(footage)
  changes = lever_changes(move).map(change => Change { ..change, amount: quarters * change.amount })
  var points = List<(F64, F64)>(), y = neutral
  for change in changes {
    points.push((chart.x(change.seconds), y))
    y = neutral - 7.5 * change.amount
    points.push((chart.x(change.seconds), y))
  }

  points.push((chart.area.right(), y))

  turns = changes.map(change => Change { ..change, amount: -degrees_per_quarter * change.amount })
  full = move.run.acceleration(move.run.full_push()).abs().to_fixed(3)
  remark = "a full push is {full} m/s², and the limit is {move.run.motors().acceleration}"
  chart.finish("Control lever", remark, [
    chart.rule("axis", neutral),
    svg.text("small quiet end", chart.area.right() - 5.0, chart.area.y + 14.0, "push"),
    svg.text("small quiet end", chart.area.right() - 5.0, chart.area.bottom() - 6.0, "brake"),
    svg.polyline("curve filled", points),
    svg.placed(8.0, neutral, "{lever_gate}{reel.jump(:turn, turns, lever_handle)}"),
  ])
}

// Draws a sway about the line `plumb`, with `scale` pixels to the meter. Up is ahead of the
// trolley.
fn Chart.wave(self, class: Str, move: Move, frames: [Pose], plumb: F64, scale: F64) -> Html {
  ahead = F64(move.site.destination).sign()
  points = frames.map(pose => (@x(pose.seconds), plumb - ahead * pose.sway() * scale))
  "{@rule("axis", plumb)}{svg.polyline(class, points)}"
}

// In pixels: a row for a quarter of a full push, and the share of a row that its wave reaches.
const quarter_height = 18.0
const wave_reach = 0.46

// The widest swing that any one pulse of any move would start.
fn widest_alone(footage: Footage) -> F64 {
  var widest = 0.0
  for shot in footage.shots {
    for frames in shot.alone { widest = max(widest, widest_sway(frames)) }
  }

  widest
}

// A pulse's part of the chart: its height in pixels, and its wave's pixels to the meter.
data Row { height: F64, scale: F64 }

// A planned pulse's row is as tall as its share of a full push.
fn share_heights(move: Move) -> List<F64> {
  move.run.pulses().map(pulse => quarter_height * F64(pulse.lever.abs()))
}

// Each wave fills its row. The planned pulses are equally long, so that puts them on one scale.
fn filled_rows(shot: Shot) -> List<Row> {
  heights = share_heights(shot.move)
  List.filled_by(heights.size, index => Row {
    height: heights[index],
    scale: wave_reach * heights[index] / widest_sway(shot.alone[index]),
  })
}

// An attempt's pulses may be of any length. So beside one, all the waves take the scale at which
// the `widest` fills a full push's row, and the attempt's rows are as tall as their waves need.
fn rows_on_one_scale(shot: Shot, widest: F64) -> List<Row> {
  heights = match shot.version {
    :ordinary | :timed => share_heights(shot.move)
    :attempt(_) => shot.alone.map(frames => {
      (quarter_height * max(1.0, full_push * widest_sway(frames) / widest)).ceil()
    })
  }

  heights.map(height => Row { height, scale: wave_reach * full_push * quarter_height / widest })
}

fn pulse_rows(shot: Shot, footage: Footage) -> List<Row> {
  if footage.has_attempt() {
    rows_on_one_scale(shot, widest_alone(footage))
  } else {
    filled_rows(shot)
  }
}

// A row for each pulse, with the swing that it would start if it were alone. This is what shows why
// the timed pulses cancel: one's crests are above the next one's troughs.
pub fn pulse_swings(shot: Shot, footage: Footage) -> Section {
  move = shot.move
  rows = pulse_rows(shot, footage)
  chart = Chart(rows.sum(row => row.height), footage.reel)
  var layers = List<Html>(), y = chart.area.y
  for index, pulse in move.run.pulses() {
    Row { height, scale } = rows[index]
    x = chart.x(move.seconds(move.start(:traverse) + pulse.start))
    width = chart.x(move.seconds(move.start(:traverse) + pulse.end)) - x
    plumb = y + height / 2.0
    layers.push(svg.rect("pulse solid", Area { x, y, width, height }))
    layers.push(label(plumb, pulse_name(move.run, pulse)))
    layers.push(chart.wave("alone", move, shot.alone[index], plumb, scale))
    y += height
  }

  chart.finish("Each pulse starts a swing of its own", "add them up to get the sway below", layers)
}

fn Chart.time_axis(self) -> Html {
  interval = [1, 2, 5, 10, 20, 60, 120, 300, 600].first_where(
    each => @reel.seconds <= 9.0 * F64(each)
  ) else panic("a move takes at most an hour")
  var drawn: Html = "", second = 0
  while F64(second) <= @reel.seconds {
    x = @x(F64(second))
    drawn.add(svg.line("axis", x, @area.bottom(), x, @area.bottom() + 4.0))
    drawn.add(svg.text("small quiet middle", x, @area.bottom() + 16.0, "{second} s"))
    second += interval
  }

  drawn
}

// All the moves' charts have the same scale.
pub fn sway(shot: Shot, footage: Footage) -> Section {
  chart = Chart(104.0, footage.reel)
  area = chart.area
  var widest = 0.0
  for each in footage.shots {
    widest = max(widest, max(each.leftover(), widest_sway(each.frames)))
  }

  (plumb, reach) = (area.y + 58.0, 40.0)
  stopped = chart.x(shot.move.seconds(shot.move.start(:lower)))
  leftover = "leftover sway ±{centimeters(shot.leftover())}"
  var section = chart.finish("The pane's sway", "in the shaded part, the trolley has stopped", [
    svg.rect("stopped solid", Area { ..area, x: stopped, width: area.right() - stopped }),
    svg.text("bold solid end", area.right() - 5.0, area.y + 14.0, leftover),
    label(plumb - reach, centimeters(widest)),
    label(plumb - reach + 12.0, "ahead"),
    label(plumb, "straight"),
    label(plumb + reach, "behind"),
    chart.wave("curve", shot.move, thin_out(shot.frames), plumb, reach / widest),
    chart.time_axis(),
  ])
  section.height += 18.0
  section
}
