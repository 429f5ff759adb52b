// Lays out the comparison: a card for each move, side by side.
import markup
import ../planner { Plan }
import ../report { centimeters, seconds }
import ../units { meters }
import ./captions
import ./charts
import ./footage { Footage, Shot }
import ./scene { Camera }
import ./svg { Area, Section, section_width }
import ./trial_bars

const title = "Moving glass without swing"
const style: Html = embed "style.html"

const margin = 20.0
const padding = 18.0
const card_width = section_width + 2.0 * padding
const cards_top = 84.0

fn heading(shot: Shot) -> Section {
  took = seconds(shot.move.seconds(shot.move.start(:hang)))
  name = svg.text("heading solid", 0.0, 16.0, shot.version.title)
  outcome = "takes {took}, and leaves {centimeters(shot.leftover)} of sway"
  Section { height: 30.0, drawing: "{name}{svg.text("large end", section_width, 16.0, outcome)}" }
}

fn card(shot: Shot, sections: [Section]) -> Section {
  var content: Html = "", y = padding
  for section in sections {
    content.add(svg.placed(padding, y, section.drawing))
    y += section.height
  }

  area = Area { x: 0.0, y: 0.0, width: card_width, height: y + padding }
  Section {
    height: area.height,
    drawing: "<g class='{shot.version.name}'>{svg.rect("card", area)}{content}</g>\n",
  }
}

fn summary(plan: Plan) -> Text {
  site = plan.timed.site
  "A pane of {meters(site.pane.width)} × {meters(site.pane.height)} "
    + "travels {meters(site.destination.abs())} "
    + "on {meters(site.cable_at(plan.timed.travel_height))} of cable, "
    + "where a swing takes {seconds(plan.period())}. "
    + "Both cranes have the same motors, and start and stop at the same places."
}

// Returns a whole SVG file.
pub fn draw(plan: Plan) -> Text {
  footage = Footage(plan)
  camera = Camera(plan.timed.site, footage, section_width)
  cards = footage.shots.map(shot => card(shot, [
    heading(shot),
    Section { height: camera.area.height, drawing: scene.draw(camera, shot, footage.reel) },
    captions.draw(plan, shot, footage.reel),
    charts.lever(shot.move, footage.reel),
    charts.pulse_swings(shot, footage),
    charts.sway(shot, footage),
    trial_bars.draw(plan.shown_trials(), shot, footage),
  ]))

  page = Area {
    x: 0.0,
    y: 0.0,
    width: 2.0 * card_width + 3.0 * margin,
    height: cards_top + cards[0].height + margin,
  }

  content = Html.join([
    svg.rect("page", page),
    svg.text("title", margin, 42.0, title),
    svg.text("large quiet", margin, 67.0, summary(plan)),
    svg.placed(margin, cards_top, cards[0].drawing),
    svg.placed(2.0 * margin + card_width, cards_top, cards[1].drawing),
  ])
  document: Html = """
    <svg xmlns='http://www.w3.org/2000/svg' viewBox='0 0 {page.width} {page.height}' role='img'>
    <title>{title}</title>
    {style}{content}</svg>

    """
  document.xml()
}
