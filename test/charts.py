"""Reads each card's charts and captions as an apprentice would."""
import math

from crane import STEP, expect_near, replay
from viewer import of_class, shapes, the, words


class Chart:
    """A chart whose time axis spans the whole animation."""

    def __init__(self, section, seconds):
        self.section, self.seconds, self.shapes = section, seconds, shapes(section)
        self.left, self.top, self.right, self.bottom = the("plot", self.shapes).box
        for time in (0, seconds / 3, seconds * 0.99):
            expect_near(the("cursor", shapes(section, time)).box[0], self.x(time / STEP), 0.01)

    def x(self, step):
        return self.left + (self.right - self.left) * step * STEP / self.seconds

    def step(self, x):
        return round((x - self.left) / (self.right - self.left) * self.seconds / STEP)

    def level(self, label):
        """The height that a label stands for, which is a little above its baseline."""
        return next(shape for shape in self.shapes if shape.text == label).points[0][1] - 4

    def expect_wave(self, job, wave, states, plumb, scale):
        """Up is ahead of the trolley, with `scale` pixels to the meter."""
        heights = [plumb - math.copysign(scale, job.to) * state.sway for state in states]
        for x, y in wave.points:
            expect_near(y, heights[self.step(x)], 0.3)

        shown = heights[: self.step(self.right)]
        for actual, expected in zip(wave.box, (self.left, min(shown), self.right, max(shown))):
            expect_near(actual, expected, 1)


def strongest_push(job, moves):
    """The acceleration, toward the destination, that takes every lever all the way over."""
    strongest = max(abs(pulse.amount) for move in moves for pulse in move.commands[1:-1])
    return math.copysign(strongest, job.to)


def check_lever(job, chart, move, full_push, strongest):
    remark = words(chart.shapes)[1].replace(",", "").split()
    expect_near(float(remark[4]), abs(full_push), 0.00056)
    assert float(remark[-1]) == job.acceleration

    neutral = the("axis", chart.shapes).box[1]
    assert chart.level("push") < neutral < chart.level("brake")
    curve = the("curve", chart.shapes).points
    assert (curve[0][0], curve[-1][0]) == (chart.left, chart.right)
    for (from_x, y), (to_x, to_y) in zip(curve[1::2], curve[2::2], strict=True):
        assert y == to_y
        states = move.states[chart.step(from_x) + 2 : max(chart.step(to_x) - 2, 0)]
        for push in {state.push for state in states}:
            expect_near(neutral - y, 30 * push / strongest, 0.05)

    # The knob is up for a push, and down for a brake.
    for pulse in move.commands[1:-1]:
        knob = the("knob", shapes(chart.section, (pulse.start + 0.5) * STEP)).points[0][1]
        turned = math.radians(36 * move.states[pulse.start].push / strongest)
        expect_near(neutral - knob, 51 * math.sin(turned), 0.1)


def swing_alone(job, chart, move, pulse):
    """The states if the pane felt only this pulse, and the widest sway that the chart has."""
    states, _ = replay(job, [move.commands[0], pulse, move.commands[-1]])
    return states, max(abs(state.sway) for state in states[: chart.step(chart.right)])


def check_pulse_swings(job, chart, move, moves):
    pulses = move.commands[1:-1]
    if not move.is_attempt:
        pulses.sort(key=lambda pulse: pulse.name.endswith("brake"))
    assert words(chart.shapes)[2:] == [pulse.name for pulse in pulses]

    # Beside an attempt, all the waves have one scale. Otherwise each fills its row.
    common = any(each.is_attempt for each in moves) and 0.46 * 72 / max(
        swing_alone(job, chart, each, pulse)[1] for each in moves for pulse in each.commands[1:-1]
    )
    rows = zip(pulses, of_class("pulse", chart.shapes), of_class("alone", chart.shapes), strict=True)
    for pulse, bar, wave in rows:
        left, top, right, bottom = bar.box
        expect_near(left, chart.x(pulse.start), 0.02)
        expect_near(right, chart.x(pulse.end), 0.02)
        states, widest = swing_alone(job, chart, move, pulse)
        if move.is_attempt:
            # It's rounded up to a whole pixel.
            expect_near(bottom - top, max(18, common * widest / 0.46) + 0.5, 0.6)
        else:
            share = abs(pulse.amount) / sum(abs(each.amount) for each in pulses)
            expect_near(bottom - top, (chart.bottom - chart.top) * share, 0.1)

        scale = common or 0.46 * (bottom - top) / widest
        chart.expect_wave(job, wave, states, (top + bottom) / 2, scale)


def check_sway(job, chart, move, widest):
    leftover, top_label, *_ = words(chart.shapes)[2:]
    assert leftover == f"leftover sway ±{move.leftover:.1f} cm"
    expect_near(float(top_label.removesuffix(" cm")), widest * 100, 0.15 + widest / 2)

    plumb = chart.level("straight")
    assert chart.level("ahead") < plumb < chart.level("behind")
    scale = (plumb - chart.level(top_label)) / widest
    chart.expect_wave(job, the("curve", chart.shapes), move.states, plumb, scale)

    left, _, right, _ = the("stopped", chart.shapes).box
    expect_near(left, chart.x(move.commands[-1].start), 0.02)
    expect_near(right, chart.right, 0.02)
    times = [shape for shape in of_class("middle", chart.shapes) if shape.text.endswith(" s")]
    assert len(times) >= 3
    for time in times:
        expect_near(time.points[0][0], chart.x(float(time.text.removesuffix(" s")) / STEP), 0.02)


def check_bars(section, move, cables, widest):
    drawn = shapes(section)
    assert words(drawn)[2::2] == [f"{leftover:.1f} cm" for leftover in move.leftovers]
    assert words(drawn)[3::2] == cables

    bars = [shape for shape in drawn if shape.tag == "rect"]
    for bar, leftover in zip(bars, move.leftovers, strict=True):
        _, top, _, bottom = bar.box
        expect_near(bottom, the("axis", drawn).box[1], 0.02)
        expect_near((bottom - top) / 34 * widest, leftover, 0.1 + widest / 1000)


def check_captions(section, move):
    lift, *pulses, lower = move.commands
    first_brake = next(pulse for pulse in pulses if pulse.name.endswith("brake"))
    set_off = pulses[0].start if move.is_attempt else lift.end  # An attempt may wait first.
    for step, phrase in [
        (lift.end - 1, f"lift of {lift.amount:g} m"),
        (set_off + 1, "push"),
        (first_brake.start + 1, "brake"),
        (lower.start - 1, "brake"),
        (lower.start + 1, "lowers the pane"),
        (lower.end + 1, f"{move.leftover:.1f} cm each way"),
    ]:
        shown = shapes(section, step * STEP)
        # An attempt's pushes and brakes have a line of their own.
        own = of_class("solid", shown) if move.is_attempt else []
        usual = [shape for shape in shown if shape not in own]
        assert phrase in the("large", own if own and phrase in ("push", "brake") else usual).text
        if abs(step * STEP - move.strike) > 0.006:
            alarms = words(of_class("alarm", shown))
            assert len(alarms) == (step * STEP > move.strike)
            assert all(f"after {move.strike:.2f} s" in alarm for alarm in alarms)


def check_charts(job, card, seconds, move, moves, cables):
    heading, _, captions, lever, pulse_swings, sway, bars = card.findall("{*}g")
    title, outcome = words(shapes(heading))
    assert title.lower().removeprefix("your ").startswith(card.get("class"))
    took = float(outcome.split()[1])
    expect_near(took, move.commands[-1].end * STEP, 0.0051)
    assert outcome.endswith(f"leaves {move.leftover:.1f} cm of sway")

    # All the cards have the same scales, so that they can be compared.
    widest = max(abs(state.sway) for each in moves for state in each.states)
    check_captions(captions, move)
    full_push = job.acceleration if move.is_attempt else moves[0].commands[1].amount
    check_lever(job, Chart(lever, seconds), move, full_push, strongest_push(job, moves))
    check_pulse_swings(job, Chart(pulse_swings, seconds), move, moves)
    check_sway(job, Chart(sway, seconds), move, widest)
    check_bars(bars, move, cables, max(leftover for each in moves for leftover in each.leftovers))
