// A bar for the sway that's left on each of the wrong cables.
import ../report { cable_name, centimeters }
import ./footage { Footage, Shot }
import ./svg { Area, Section, section_width }

const baseline = 80.0
const tallest_bar = 34.0

// All the moves' bars have the same scale.
fn bar_heights(shot: Shot, footage: Footage) -> List<F64> {
  var widest = 0.0
  for leftover in footage.shots.flat_map(each => each.leftovers) {
    widest = max(widest, leftover.sway)
  }

  shot.leftovers.map(leftover => tallest_bar * (leftover.sway / widest))
}

pub fn draw(shot: Shot, footage: Footage) -> Section {
  var drawing = svg.section_title(
    "What if the cable was measured wrong?",
    "the sway that the same commands leave",
  )
  drawing.add(svg.line("axis", 0.0, baseline, section_width, baseline))
  heights = bar_heights(shot, footage)
  for index, leftover in shot.leftovers {
    x = section_width * (F64(index) + 0.5) / F64(heights.size)
    bar = Area { x: x - 30.0, y: baseline - heights[index], width: 60.0, height: heights[index] }
    drawing.add(svg.rect("solid", bar))
    drawing.add(svg.text("bold solid middle", x, bar.y - 4.0, centimeters(leftover.sway)))
    drawing.add(svg.text("quiet middle", x, baseline + 15.0, cable_name(leftover.cable)))
  }

  Section { height: baseline + 14.0, drawing }
}
