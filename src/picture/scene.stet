// The crane and the site, drawn to scale.
import markup
import ../site { Obstacle, Site }
import ../units { Meters, meters }
import ./footage { Footage, Shot }
import ./svg { Area, Reel, short }

// In pixels: the room above the rail and below the floor, and the range of the room between them.
const above_rail = 30.0
const below_floor = 26.0
const least_drop = 120.0
const most_drop = 330.0

// Turns meters into pixels. All the moves are seen through the same one.
pub type Camera { pub readonly area: Area, scale: F64, middle: F64 }

// Frames all that the panes reach and the obstacles near it. Those further off are cropped.
pub fn Camera.new(site: Site, footage: Footage, width: F64) -> Camera {
  half_diagonal = F64(site.pane.width).hypot(F64(site.pane.height)) / 2.0
  var left = 0.0, right = 0.0
  for shot in footage.shots {
    for pose in shot.frames {
      left = min(left, pose.trolley + pose.sway() - half_diagonal)
      right = max(right, pose.trolley + pose.sway() + half_diagonal)
    }
  }

  nearby = (right - left) / 5.0
  (leftmost, rightmost) = (left - nearby, right + nearby)
  for obstacle in site.obstacles {
    if F64(obstacle.right) < leftmost or F64(obstacle.left) > rightmost { continue }
    left = min(left, max(F64(obstacle.left), leftmost))
    right = max(right, min(F64(obstacle.right), rightmost))
  }

  rail = F64(site.rail_height())
  scale = min((width - 50.0) / (right - left), most_drop / rail)
  height = above_rail + max(rail * scale, least_drop).ceil() + below_floor
  Camera { area: Area { x: 0.0, y: 0.0, width, height }, scale, middle: (left + right) / 2.0 }
}

fn Camera.x(self, place: F64) -> F64 { @area.middle_x() + (place - @middle) * @scale }
fn Camera.y(self, height: F64) -> F64 { @area.bottom() - below_floor - height * @scale }
fn Camera.pixels(self, length: Meters) -> F64 { F64(length) * @scale }

fn draw_obstacle(camera: Camera, obstacle: Obstacle) -> Html {
  area = Area {
    x: camera.x(F64(obstacle.left)),
    y: camera.y(F64(obstacle.height)),
    width: camera.pixels(obstacle.right - obstacle.left),
    height: camera.pixels(obstacle.height),
  }

  (left, right) = (max(area.x, 0.0), min(area.right(), camera.area.width))
  if left >= right { return "" }

  top = max(area.y, 0.0)
  in_view = Area { x: left, y: top, width: right - left, height: area.bottom() - top }
  "{svg.rect("obstacle", area)}{draw_name(obstacle.name, in_view)}"
}

// Writes a name across an area, or else down it, or else above it.
fn draw_name(name: Str, area: Area) -> Html {
  length = 7.0 * F64(name.char_count())
  if area.width > length and area.height > 14.0 {
    svg.text("middle", area.middle_x(), area.middle_y() + 4.0, name)
  } else if area.height > length {
    svg.text("middle sideways", area.middle_x(), area.middle_y(), name)
  } else {
    svg.text("middle", area.middle_x(), area.y - 5.0, name)
  }
}

// The floor, with a mark at each end of the move.
fn draw_floor(camera: Camera, destination: Meters) -> Html {
  floor = camera.y(0.0)
  var drawn = svg.rect("floor", Area { ..camera.area, y: floor, height: below_floor })
  is_crowded = camera.pixels(destination.abs()) < 70.0
  for (place, outward) in [(min(destination, 0), -30.0), (max(destination, 0), 30.0)] {
    x = camera.x(F64(place))
    drawn.add(svg.polyline("mark", [(x - 5.0, floor + 7.0), (x, floor), (x + 5.0, floor + 7.0)]))
    label_x = if is_crowded { x + outward } else { x }
    drawn.add(svg.text("mark middle", label_x, floor + 20.0, meters(place)))
  }

  drawn
}

// The pane, hanging from the origin.
fn pane_area(camera: Camera, site: Site) -> Area {
  width = camera.pixels(site.pane.width)
  Area { x: -width / 2.0, y: 0.0, width, height: camera.pixels(site.pane.height) }
}

// Lines on the glass, in fractions of its width and height.
const glints: List<List<(F64, F64)>> = [
  [(0.08, 0.5), (0.26, 0.12)],
  [(0.72, 0.9), (0.9, 0.52)],
  [(0.84, 0.9), (0.92, 0.73)],
]

const cracks: List<List<(F64, F64)>> = [
  [(0.0, 0.25), (0.25, 0.45), (0.4, 0.42), (0.6, 0.65), (0.8, 0.6), (1.0, 0.85)],
  [(0.85, 0.0), (0.72, 0.3), (0.75, 0.45), (0.6, 0.65), (0.55, 0.82), (0.4, 1.0)],
  [(0.0, 0.9), (0.3, 0.7), (0.6, 0.65), (0.75, 1.0)],
]

fn draw_on_glass(class: Str, pane: Area, lines: [List<(F64, F64)>]) -> Html {
  Html.join(lines.map(points => {
    svg.polyline(class, points.map(((x, y)) => (pane.x + x * pane.width, y * pane.height)))
  }))
}

fn draw_pane(pane: Area, shot: Shot, reel: Reel) -> Html {
  var drawn: Html = "{svg.rect("glass", pane)}{draw_on_glass("glint", pane, glints)}"
  if shot.strike is some(strike) {
    broken: Html = "{svg.rect("broken", pane)}{draw_on_glass("crack", pane, cracks)}"
    drawn.add(reel.during(strike.seconds, reel.seconds, broken))
  }

  // A suction lifter holds it.
  (x, y) = (short(pane.width * 0.17), short(pane.height * 0.36))
  radius = short(min(pane.width, pane.height) * 0.08)
  """
    {drawn}<path class='lifter' d='M0 0V{y}M{-x} {y}H{x}'/>
    <circle class='steel' cx='{-x}' cy='{y}' r='{radius}'/>
    <circle class='steel' cx='{x}' cy='{y}' r='{radius}'/>
    """
}

const trolley: Html = """
  <rect class='trolley solid' x='-19' y='-12' width='38' height='15' rx='3'/>
  <circle class='steel' cx='-11' cy='-13' r='4.5'/><circle class='steel' cx='11' cy='-13' r='4.5'/>
  <circle class='steel' r='2.5'/>
  """

// The trolley carries the turning cable, which carries the pane. The origin is the rail at the
// pickup.
fn draw_crane(camera: Camera, shot: Shot, reel: Reel) -> Html {
  site = shot.move.site
  places = shot.frames.map(pose => pose.trolley * camera.scale)
  angles = shot.frames.map(pose => -pose.angle.to_degrees())
  lengths = shot.frames.map(pose => pose.pendulum.cable * camera.scale)

  pane = reel.glide(:down, lengths, draw_pane(pane_area(camera, site), shot, reel))
  cable = reel.glide(:stretch, lengths, svg.line("cable", 0.0, 0.0, 0.0, 1.0))
  swing = reel.glide(:turn, angles, "{cable}{pane}")
  plumb = svg.line("plumb", 0.0, 0.0, 0.0, camera.pixels(site.rail_height()))
  reel.glide(:across, places, "{plumb}{swing}{trolley}")
}

pub fn draw(camera: Camera, shot: Shot, reel: Reel) -> Html {
  site = shot.move.site
  rail = camera.y(F64(site.rail_height()))
  trail = shot.frames.map(
    pose => (
      camera.x(pose.trolley + pose.sway()),
      rail + pose.pendulum.arm() * pose.angle.cos() * camera.scale,
    )
  )
  layers = [
    svg.rect("sky", camera.area),
    Html.join(site.obstacles.map(obstacle => draw_obstacle(camera, obstacle))),
    draw_floor(camera, site.destination),
    svg.rect("rail", Area { ..camera.area, y: rail - 9.0, height: 7.0 }),
    svg.polyline("trail", trail),
    svg.placed(
      camera.x(F64(site.destination)),
      camera.y(F64(shot.move.end_height + site.pane.height)),
      svg.rect("target", pane_area(camera, site)),
    ),
    svg.placed(camera.x(0.0), rail, draw_crane(camera, shot, reel)),
  ]

  // An inner svg element crops what's in it.
  "<svg width='{camera.area.width}' height='{camera.area.height}'>\n{Html.join(layers)}</svg>\n"
}
