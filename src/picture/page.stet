// Lays out the comparison: a card for each move, side by side.
import markup
import ../attempts { Attempt }
import ../moves { Move }
import ../plans { Plan }
import ../report { centimeters, seconds }
import ../units { meters }
import ./captions
import ./charts
import ./footage { Footage, Shot, Version }
import ./scene { Camera }
import ./svg { Area, Section, section_width }
import ./trial_bars

const title = "Moving glass without swing"
const style: Html = embed "style.html"
const attempt_style: Html = "<style>.attempt \{ color: #6d28d9 }</style>\n"

const margin = 20.0
const padding = 18.0
const card_width = section_width + 2.0 * padding
const cards_top = 84.0

table card_title(version: Version) -> Str {
  :ordinary   => "Ordinary start and stop"
  :timed      => "Timed pushes"
  :attempt(_) => "Your attempt"
}

// The style sheet gives each card its color by this.
table card_class(version: Version) -> Str {
  :ordinary   => "ordinary"
  :timed      => "timed"
  :attempt(_) => "attempt"
}

fn heading(shot: Shot) -> Section {
  took = seconds(shot.move.seconds(shot.move.start(:hang)))
  name = svg.text("heading solid", 0.0, 16.0, card_title(shot.version))
  outcome = "takes {took}, and leaves {centimeters(shot.leftover())} of sway"
  Section { height: 30.0, drawing: "{name}{svg.text("large end", section_width, 16.0, outcome)}" }
}

// Each section gets the room of the tallest one beside it, so that the cards line up.
fn card(shot: Shot, sections: [Section], all_cards: [List<Section>]) -> Section {
  var content: Html = "", y = padding
  for row, section in sections {
    content.add(svg.placed(padding, y, section.drawing))
    var height = 0.0
    for other in all_cards { height = max(height, other[row].height) }
    y += height
  }

  area = Area { x: 0.0, y: 0.0, width: card_width, height: y + padding }
  Section {
    height: area.height,
    drawing: "<g class='{card_class(shot.version)}'>{svg.rect("card", area)}{content}</g>\n",
  }
}

fn summary(plan: Plan, footage: Footage) -> Text {
  Move { site, travel_height, .. } = plan.chosen.timed
  cranes = if footage.has_attempt() {
    "All three cranes have the same motors, and the first two"
  } else {
    "Both cranes have the same motors, and"
  }

  "A pane of {meters(site.pane.width)} × {meters(site.pane.height)} "
    + "travels {meters(site.destination.abs())} "
    + "on {meters(site.cable_at(travel_height))} of cable, "
    + "where a swing takes {seconds(plan.period())}. "
    + "{cranes} start and stop at the same places."
}

// Returns a whole SVG file.
pub fn draw(plan: Plan, attempt: Attempt? = none) -> Text {
  footage = Footage(plan, attempt)
  camera = Camera(plan.chosen.timed.site, footage, section_width)
  sections: List<List<Section>> = footage.shots.map(shot => [
    heading(shot),
    Section { height: camera.area.height, drawing: scene.draw(camera, shot, footage.reel) },
    captions.draw(plan, shot, footage.reel),
    charts.lever(shot.move, footage),
    charts.pulse_swings(shot, footage),
    charts.sway(shot, footage),
    trial_bars.draw(shot, footage),
  ])
  cards =
    List.filled_by(sections.size, index => card(footage.shots[index], sections[index], sections))

  page = Area {
    x: 0.0,
    y: 0.0,
    width: margin + F64(cards.size) * (card_width + margin),
    height: cards_top + cards[0].height + margin,
  }

  var content = Html.join([
    svg.rect("page", page),
    svg.text("title", margin, 42.0, title),
    svg.text("large quiet", margin, 67.0, summary(plan, footage)),
  ])
  for index, drawn in cards {
    content.add(svg.placed(margin + F64(index) * (card_width + margin), cards_top, drawn.drawing))
  }

  styles: Html = if footage.has_attempt() { "{style}{attempt_style}" } else { style }
  document: Html = """
    <svg xmlns='http://www.w3.org/2000/svg' viewBox='0 0 {page.width} {page.height}' role='img'>
    <title>{title}</title>
    {styles}{content}</svg>

    """
  document.xml()
}
