// The pane and what's around it, seen from the side. Heights are measured up from the floor.
import unicode
import ./units { Length, Meters, Position }

pub data Pane { width: Length, height: Length }

pub data Obstacle { left: Position, right: Position, height: Length, name: Text = "" }
  where left < right

pub data Site {
  pane: Pane,
  cable: Length,  // from the rail to the top of the pane, as it stands at the pickup
  obstacles: List<Obstacle>,
  destination: Position,
}

// The height at which the pane stands when its middle is at `place`.
fn Site.support(self, place: Position) -> Meters {
  claim @stands_at(place, result)

  // It's never put down inside something solid, even if that's made of two obstacles that touch.
  claim every one in @obstacles, other in @obstacles {
    if one.left < place < other.right and other.left <= one.right {
      result >= min(one.height, other.height)
    }
  }

  min(@top_of(place - 0.001, place), @top_of(place, place + 0.001))
}

// It rests on the lower of the millimeters to each side, so a joint holds it and an edge doesn't.
spec fn Site.stands_at(self, place: Position, height: Meters) -> Bool {
  height == min(@top_of(place - 0.001, place), @top_of(place, place + 0.001))
}

// The height of the tallest obstacle that spans `from` to `to`, or of the floor if there's none.
fn Site.top_of(self, from: Meters, to: Meters) -> Meters {
  claim every obstacle in @obstacles {
    if obstacle.left <= from and to <= obstacle.right { obstacle.height <= result }
  }

  claim result == 0 or any obstacle in @obstacles {
    obstacle.left <= from and to <= obstacle.right and obstacle.height == result
  }

  var height: Meters = 0
  for obstacle in @obstacles {
    if obstacle.left <= from and to <= obstacle.right { height = max(height, obstacle.height) }
  }

  height
}

pub fn Site.pickup_height(self) -> Meters {
  claim @stands_at(0, result)

  @support(0)
}

pub fn Site.landing_height(self) -> Meters {
  claim @stands_at(@destination, result)

  @support(@destination)
}

pub fn Site.rail_height(self) -> Meters { @pickup_height() + @pane.height + @cable }

// The cable that's paid out when the pane's lower edge hangs at `height`.
pub fn Site.cable_at(self, height: Meters) -> Meters { @cable + @pickup_height() - height }

// How a sentence refers to it.
pub fn Obstacle.title(self) -> Text {
  "the {if @name.is_empty() { "obstacle" } else { @name }} at {units.meters(@left)}"
}

fn read_length(text: Str) -> Length? { Length.of(try Meters.read(text.trim())) }
fn read_position(text: Str) -> Position? { Position.of(try Meters.read(text.trim())) }

// A bare number is what's left over from a decimal comma.
fn is_name(text: Str) -> Bool {
  bare = unicode.trim(text)
  is_number = not bare.is_empty() and bare.chars.all(char => char is '0'..='9' | '.')
  not is_number and not text.chars.any(char => char.is_unsafe_to_print())
}

pub Pane is Shown {
  fn text(self) -> Text { "{@width}x{@height}" }
}

pub Pane is FromText {
  misfit = "has to be WIDTHxHEIGHT, such as 2x1.5, each from 0.01 to 1000 meters"

  fn read(text: Str) -> Pane? {
    (width, height) = text.cut('x')
    Pane { width: try read_length(width), height: try read_length(try height) }
  }
}

pub Obstacle is Shown {
  fn text(self) -> Text { "{@left},{@right},{@height},{@name}" }
}

pub Obstacle is FromText {
  misfit = "has to be LEFT,RIGHT,HEIGHT[,NAME], such as 4,6.5,2,van, with LEFT below RIGHT and all within 1000 meters. NAME can't have a comma, or be only digits and points"

  fn read(text: Str) -> Obstacle? {
    parts = text.split(',').list()

    // A fifth part comes from a decimal comma, a comma in the name or a second obstacle.
    if parts.size < 3 or parts.size > 4 { return none }
    left = try read_position(parts[0])
    right = try read_position(parts[1])
    name = parts.get(3) else ""
    if left >= right or not is_name(name) { return none }
    Obstacle { left, right, height: try read_length(parts[2]), name: name.trim() }
  }
}
