// Pieces of SVG that the whole picture uses. It's animated by SMIL, so it needs no script.
import markup

pub data Area { x: F64, y: F64, width: F64, height: F64 }

pub fn Area.right(self) -> F64 { @x + @width }
pub fn Area.bottom(self) -> F64 { @y + @height }
pub fn Area.middle_x(self) -> F64 { @x + @width / 2.0 }
pub fn Area.middle_y(self) -> F64 { @y + @height / 2.0 }

// A part of a card, drawn from its own top left corner.
pub data Section { height: F64, drawing: Html }

pub const section_width = 640.0

// Rounds pixels or degrees to what can be seen. Adding 0 turns -0 into 0.
pub fn short(value: F64) -> F64 { value.round_to(2) + 0.0 }

pub fn rect(class: Str, area: Area) -> Html {
  (x, y, width, height) = (short(area.x), short(area.y), short(area.width), short(area.height))
  "<rect class='{class}' x='{x}' y='{y}' width='{width}' height='{height}'/>\n"
}

pub fn line(class: Str, x1: F64, y1: F64, x2: F64, y2: F64) -> Html {
  polyline(class, [(x1, y1), (x2, y2)])
}

pub fn polyline(class: Str, points: [(F64, F64)]) -> Html {
  pairs = points.map(((x, y)) => "{short(x)},{short(y)}").join(" ")
  "<polyline class='{class}' points='{pairs}'/>\n"
}

pub fn text(class: Str, x: F64, y: F64, words: Str) -> Html {
  "<text class='{class}' x='{short(x)}' y='{short(y)}'>{words}</text>\n"
}

pub fn section_title(title: Str, remark: Str) -> Html {
  "{text("bold", 0.0, 23.0, title)}{text("quiet end", section_width, 23.0, remark)}"
}

pub fn placed(x: F64, y: F64, content: Html) -> Html {
  "<g transform='translate({short(x)} {short(y)})'>\n{content}</g>\n"
}

// One pass of the animation, which repeats. A viewer that can't animate shows the time `still_at`.
pub data Reel { seconds: F64, still_at: F64 }

// What an animated number does to a drawing. `before` is the rest of the transform's arguments.
pub table Motion | transform: Str | before: Str {
  across         | "translate"    | ""
  down           | "translate"    | "0 "
  turn           | "rotate"       | ""
  stretch        | "scale"        | "1 "
}

fn Motion.arguments(self, amount: F64) -> Text { "{@before}{short(amount)}" }

// Html can't interpolate into an animation's attributes, so this writes the element unescaped. Give
// it only numbers and fixed words, and never a user's text.
fn Reel.animation(self, element: Literal, attributes: Str) -> Html {
  markup.any_html(
    "<{element} dur='{@seconds.to_fixed(6)}s' repeatCount='indefinite' {attributes}/>\n"
  )
}

fn Reel.jumps_at(self, times: [F64]) -> Text {
  "calcMode='discrete' keyTimes='{times.map(time => (time / @seconds).to_fixed(8)).join(";")}'"
}

fn Reel.moving(
  self,
  motion: Motion,
  amounts: [F64],
  still: F64,
  timing: Str,
  content: Html,
) -> Html {
  values = amounts.map(amount => motion.arguments(amount)).join(";")
  attributes = "attributeName='transform' type='{motion.transform}' {timing} values='{values}'"
  at_rest = "{motion.transform}({motion.arguments(still)})"
  "<g transform='{at_rest}'>\n{@animation("animateTransform", attributes)}{content}</g>\n"
}

// Moves `content` smoothly through evenly spaced frames.
pub fn Reel.glide(self, motion: Motion, frames: [F64], content: Html) -> Html {
  last = frames.size - 1
  still = (@still_at / @seconds * F64(last)).round().to_int(0, last)
    else panic("the still is one of the frames")
  @moving(motion, frames, frames[still], "calcMode='linear'", content)
}

// Moves `content` steadily to the right, by `distance` in each pass.
pub fn Reel.slide(self, distance: F64, content: Html) -> Html {
  @moving(:across, [0.0, distance], distance * @still_at / @seconds, "calcMode='linear'", content)
}

// From this time on, something has this amount.
pub data Change { seconds: F64, amount: F64 }

// Moves `content` in jumps. The changes are in order, and the first is at the time 0.
pub fn Reel.jump(self, motion: Motion, changes: [Change], content: Html) -> Html {
  still =
    changes.last_where(change => change.seconds <= @still_at) else panic("one is at the time 0")
  timing = @jumps_at(changes.map(change => change.seconds))
  @moving(motion, changes.map(change => change.amount), still.amount, timing, content)
}

// Shows `content` only from one time until another.
pub fn Reel.during(self, from: F64, until: F64, content: Html) -> Html {
  attributes = "attributeName='opacity' {@jumps_at([0.0, from, until])} values='0;1;0'"
  opacity = if from <= @still_at < until { 1 } else { 0 }
  "<g opacity='{opacity}'>\n{@animation("animate", attributes)}{content}</g>\n"
}
