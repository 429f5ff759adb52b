"""Compares what the picture shows with the job and the replayed moves."""
import math

from charts import check_charts, strongest_push
from crane import STEP, expect_near, outlines
from viewer import duration, of_class, shapes, the, words


def expect_points(actual, expected, tolerance=0.5):
    for one, other in zip(actual, expected, strict=True):
        assert math.dist(one, other) <= tolerance, f"expected {expected}, but got {actual}"


def numbers(animation, attribute="values"):
    return [float(value.split()[-1]) for value in animation.get(attribute).split(";")]


def check_frames(job, card, states, strongest):
    """Returns where the trolley starts and stops."""
    trolley, swing, cable, pane = card.findall(".//{*}svg//{*}animateTransform")
    scale = float(card.find(".//*[@class='glass']").get("width")) / job.width
    seconds = duration(trolley)
    assert numbers(cable) == numbers(pane)

    frames = list(zip(numbers(trolley), numbers(swing), numbers(cable)))
    for index, (x, degrees, length) in enumerate(frames):
        state = states[round(index / (len(frames) - 1) * seconds / STEP)]
        expect_near(x, state.place * scale, 0.5)
        expect_near(length, state.cable * scale, 0.5)
        expect_near(-degrees, math.degrees(state.angle), 0.05)

    lever = card.find(".//{*}animateTransform[@calcMode='discrete']")
    starts = [round(share * seconds / STEP) for share in numbers(lever, "keyTimes")]
    for first, last, degrees in zip(starts, starts[1:] + [len(states)], numbers(lever)):
        for state in states[first:last]:
            expect_near(-degrees / 36, state.push / strongest, 0.001)

    return frames[0][0], frames[-1][0]


def camera(job, scene):
    """Turns meters into pixels, going by the floor, its mark for 0 m and the width of the pane."""
    marks = of_class("mark", scene)
    origin = next(mark for mark, label in zip(marks, marks[1:]) if label.text == "0 m").points[1]
    expect_near(origin[1], the("floor", scene).box[1], 0.01)
    scale = math.dist(*the("glass", scene).points[:2]) / job.width
    return lambda x, y: (origin[0] + x * scale, origin[1] - y * scale)


def check_site(job, scene):
    pixels = camera(job, scene)

    def expect_box(shape, left, right, bottom, top):
        corners = [(left, top), (right, top), (right, bottom), (left, bottom)]
        # What's cropped may be far off, where the rounding of the scale adds up.
        for actual, corner in zip(shape.points, corners, strict=True):
            expected = pixels(*corner)
            expect_points([actual], [expected], max(0.5, math.dist(expected, pixels(0, 0)) / 2000))

    for drawn, each in zip(of_class("obstacle", scene), job.obstacles, strict=True):
        expect_box(drawn, each.left, each.right, 0, each.height)
        if each.name:
            [(x, _)] = next(shape for shape in scene if shape.text == each.name).points
            assert drawn.box[0] < x < drawn.box[2]

    ends, marks = sorted([0, job.to]), of_class("mark", scene)
    expect_points([mark.points[1] for mark in marks[::2]], [pixels(end, 0) for end in ends])
    assert words(marks) == [f"{end:g} m" for end in ends]
    expect_near(the("rail", scene).box[3], pixels(0, job.rail())[1], 3)

    half, bottom = job.width / 2, job.support(job.to) + job.clearance
    expect_box(the("target", scene), job.to - half, job.to + half, bottom, bottom + job.height)


def check_crane(job, scene, state, corners):
    pixels = camera(job, scene)
    pivot, pane = pixels(state.place, job.rail()), [pixels(*corner) for corner in corners]
    expect_points(the("glass", scene).points, pane)
    expect_points(the("cable", scene).points, [pivot, middle(pane[:2])])
    expect_points(the("plumb", scene).points, [pivot, pixels(state.place, 0)])
    expect_points([middle(the("trolley", scene).points)], [pivot], 5)

    left, top, right, bottom = the("sky", scene).box
    assert all(left <= x <= right and top <= y <= bottom for x, y in [pivot, *pane])


def middle(points):
    return tuple(sum(each) / len(points) for each in zip(*points))


def check_scene(job, card, move, still_at):
    drawing = card.find(".//{*}svg")
    still, corners = shapes(drawing), outlines(job, move.states, move.stop)
    assert the("sky", still).box == (0, 0, float(drawing.get("width")), float(drawing.get("height")))
    check_site(job, still)

    trail, pixels = the("trail", still).points, camera(job, still)
    seconds = duration(card.find(".//{*}animateTransform"))
    steps = [round(frame / (len(trail) - 1) * seconds / STEP) for frame in range(len(trail))]
    expect_points(trail, [pixels(*middle(corners[step])) for step in steps])

    # check_frames has compared every frame's numbers. This sees what they do to the drawing.
    for step, scene in [
        (round(still_at / STEP), still),
        *((step, shapes(drawing, step * STEP)) for step in steps[:-1:7]),
    ]:
        check_crane(job, scene, move.states[step], corners[step])
        if abs(step * STEP - move.strike) > 0.006:
            assert bool(of_class("crack", scene)) == (step * STEP > move.strike)


def check_picture(job, page, moves, cables):
    """The moves are the ordinary one, the timed one and any attempt."""
    ordinary, timed, *attempts = moves
    ended = max(move.commands[-1].end for move in moves) * STEP
    animations = page.findall(".//*[@dur]")
    [seconds] = {duration(animation) for animation in animations}
    assert seconds > ended

    everything = shapes(page)
    sheet, cards = the("page", everything).box, of_class("card", everything)
    assert page.get("viewBox") == "{:g} {:g} {:g} {:g}".format(*sheet)
    edges = [0, *(edge for card in cards for edge in card.box[::2]), sheet[2]]
    assert len(cards) == len(moves) and edges == sorted(set(edges))
    assert all(card.box[1::2] == cards[0].box[1::2] and card.box[3] < sheet[3] for card in cards)

    summary = words(everything)[1]
    assert f"{job.width:g} m × {job.height:g} m travels {abs(job.to):g} m" in summary
    assert f"on {job.cable - timed.commands[0].amount:g} m of cable" in summary

    # The still is the widest sway that's left, at the time that the cursors point to.
    plot, cursor = of_class("plot", everything)[0].box, of_class("cursor", everything)[0].box
    still_at = (cursor[0] - plot[0]) / (plot[2] - plot[0]) * seconds
    assert still_at > ended - 0.001
    wider = max([ordinary, *attempts], key=lambda move: move.leftover)
    widest = wider.leftover
    expect_near(abs(wider.states[round(still_at / STEP)].sway) * 100, widest, 0.15 + widest / 200)

    ends = []
    for move in moves:
        card = page.find(f".//*[@class='{move.kind}']")
        ends.append(check_frames(job, card, move.states, strongest_push(job, moves)))
        check_scene(job, card, move, still_at)
        check_charts(job, card, seconds, move, moves, cables)

    assert ends[0] == ends[1]
