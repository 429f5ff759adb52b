#!/usr/bin/env python3
"""Drives a separate model of the crane by the printed commands alone, and compares what it does
with the job's limits and obstacles, all that's printed and every frame of the picture."""
import math
from dataclasses import replace
from xml.etree import ElementTree

from crane import FLOOR, GRAVITY, STEP, Job, Obstacle
from crane import expect_near, first_within, outlines, read_commands, replay
from folders import check_all
from picture import check_picture
from printed import check_asked_lift, check_last_line, check_title, figures, lift_captions
from printed import read_trials, replay_move

# How far the model may be from the program, in meters, given that the printed pushes are rounded.
SLACK = 0.0003


def check_timing(job, lines, spacing, swing):
    if abs(spacing - swing / 2) <= 0.02 * swing / 2:
        [line] = lines
        assert line.startswith("So the pulses start half a swing apart"), line
        return

    assert lines[0].startswith("Half a swing is"), lines
    (half_swing, apart, _, _), [share] = map(figures, lines)
    expect_near(half_swing, swing / 2, 0.0051)
    expect_near(apart, spacing, 0.0051)
    expect_near(share, 100 * abs(math.cos(math.pi * spacing / swing)) ** (job.pulses - 1), 0.051)


def check_opening(job, text, timed):
    pulses, _ = text.split("\nAny pulses that overlap add up.")
    route, hanging, *timing = pulses.splitlines()
    (start, to, height), (cable, period) = figures(route), figures(hanging)
    gap, tick = figures(timing[0])[-2:]
    assert (start, to, tick) == (0, job.to, job.tick)
    expect_near(height, job.support(0) + timed[0].amount, 1e-9)
    expect_near(cable, job.cable - timed[0].amount, 1e-9)

    arm = cable + job.height / 2
    swing = math.tau * math.sqrt(job.inertia(arm) / GRAVITY / arm)
    expect_near(period, swing, 0.0051)
    expect_near(gap * tick * STEP, swing / 2, tick * STEP / 2)
    check_timing(job, timing, gap * tick * STEP, swing)
    for kind in ("push", "brake"):
        starts = [command.start for command in timed if command.name.endswith(kind)]
        assert starts == [starts[0] + index * gap * tick for index in range(job.pulses)]


def check_commands(job, commands, full_push):
    lift, *pulses, lower = commands
    assert (lift.name, lift.start, lower.name) == ("lift", 0, "lower")
    assert job.cable - lift.amount >= job.shortest_cable - 1e-9
    end_height = job.support(0) + lift.amount - lower.amount
    expect_near(end_height, job.support(job.to) + job.clearance, 1e-9)
    for hoist in (lift, lower):
        assert 0 <= hoist.amount <= job.hoist_speed * (hoist.end - hoist.start) * STEP + 1e-9

    for pulse in pulses:
        assert lift.end <= pulse.start < pulse.end <= lower.start
        share, kind = pulse.name.split()
        named = {"¼": 0.25, "½": 0.5, "full": 1}[share] * (1 if kind == "push" else -1)
        expect_near(pulse.amount / full_push, named, 0.001)


def check_limits(job, states):
    rounding = 1.0005  # Accelerations are printed to four figures.
    assert max(abs(state.speed) for state in states) <= job.speed * rounding
    assert max(abs(state.push) for state in states) <= job.acceleration * rounding
    expect_near(states[-1].place, job.to, abs(job.to) * (rounding - 1))
    expect_near(states[-1].speed, 0, 1e-9)


def check_timed_gap(job, commands, corners):
    everything = [FLOOR, *job.obstacles]
    taller = [each for each in job.obstacles if each.height > job.support(job.to)]
    lifted, arrived = commands[0].end, commands[-1].start
    assert first_within(-1e-9, everything, corners) is None
    assert first_within(job.clearance - SLACK, everything, corners[lifted:arrived]) is None
    assert first_within(job.clearance - SLACK, taller, corners[arrived:]) is None


def check_ordinary_gap(job, commands, corners):
    start, end = sorted([0, job.to])
    on_the_way = [each for each in job.obstacles if each.left < end and each.right > start]
    crossing = corners[commands[0].end : commands[-1].start]
    assert first_within(job.clearance - SLACK, [FLOOR, *on_the_way], crossing) is None


def check_reason_for_lift(job, opening, page, lift):
    """Unless it was asked for, it's said to be higher than the way needs just if it's lower once the
    wall is gone."""
    if job.lift:
        check_asked_lift(job, opening, page, lift, cards=2)
        return

    in_the_open = replace(job, obstacles=[each for each in job.obstacles if each.name != "wall"])
    is_raised = lift > read_commands(job, in_the_open.run().split("\n\n")[1])[0].amount
    remark = opening.partition("add up.")[2]
    assert "of the wall at" in remark if is_raised else remark == "", opening
    assert ["higher than the way needs" in text for text in lift_captions(page)] == [is_raised] * 2


def check(job):
    """Returns the printed plan."""
    printed = job.run()
    assert printed is not None, f"refused: {job}"
    opening, timed_text, ordinary_text, table, last_line = printed.split("\n\n")
    timed, ordinary = read_commands(job, timed_text), read_commands(job, ordinary_text)
    assert timed[0] == ordinary[0]
    check_opening(job, opening, timed)

    trials = read_trials(job, table)
    cable, full_push = job.cable - timed[0].amount, ordinary[1].amount
    for trial in trials:
        wrong = f"{abs(trial.percent):g}% {'shorter' if trial.percent < 0 else 'longer'}"
        assert trial.name == (wrong if trial.percent else "as measured")
        expect_near(trial.length, cable * (1 + trial.percent / 100), 0.00051)

    moves = []
    for kind, text, commands, check_gap in [
        ("ordinary", ordinary_text, ordinary, check_ordinary_gap),
        ("timed", timed_text, timed, check_timed_gap),
    ]:
        check_commands(job, commands, full_push)
        for trial in trials:
            states, leftover = replay(job, commands, cable * trial.percent / 100)
            expect_near(trial.leftovers[kind], leftover * 100, 0.15)
            check_gap(job, commands, outlines(job, states, job.to))

        move = replay_move(job, kind, commands, trials, job.to)
        check_limits(job, move.states)
        check_title(text, commands, move.states)
        moves.append(move)

    moves[0].strike = check_last_line(job, last_line, moves[0])
    page = ElementTree.parse("a.svg").getroot()
    check_picture(job, page, moves, [trial.name for trial in trials])
    check_reason_for_lift(job, opening, page, timed[0].amount)
    return printed


def beside_the_nearest_wall(job):
    """Adds a tall wall beyond the destination, as near as the program will have it."""

    def with_wall(millimeters):
        sides = sorted(math.copysign(place, job.to) for place in (millimeters / 1000, 100))
        return replace(job, obstacles=[*job.obstacles, Obstacle(*sides, 50, "wall")])

    refused, accepted = round(abs(job.to) * 1000), round(abs(job.to) * 1000) + 4000
    while accepted - refused > 1:
        middle = (refused + accepted) // 2
        refused, accepted = (refused, middle) if with_wall(middle).run() else (middle, accepted)

    return with_wall(accepted)


def with_the_lowest_lift(job):
    """Asks for a lift that's as low as the program will have it."""
    refused, accepted = 10, round((job.cable - job.shortest_cable) * 1000)
    while accepted - refused > 1:
        middle = (refused + accepted) // 2
        is_planned = replace(job, lift=middle / 1000).run()
        refused, accepted = (refused, middle) if is_planned else (middle, accepted)

    return replace(job, lift=accepted / 1000)


def main():
    van, wall = Obstacle(3, 6, 2.5, "<van&>"), Obstacle(11.6, 12, 7, "wall")
    truck, roof, dock = Obstacle(-2, 3, 1.2), Obstacle(-36, -26, 6), Obstacle(-7, -4, 1, "dock")
    jobs = {
        # A cable between the evenly spaced ones sways the most, on each side of the measured one.
        "long haul": Job(6, 2, 1.5, 57, 1, 0.8, 20, pulses=2, cable_error=30),
        "yard": Job(6, 2, 1.5, 10, 1, 0.8, 20, [van, wall]),
        "roof": Job(12, 3, 2, -30, 1.5, 0.4, 50, [truck, roof], pulses=2),
        "brakes before the pushes end": Job(8, 1, 2.5, 0.6, 2, 1, 250),
        "tiny pushes": Job(3, 1, 1, 0.1, 1, 0.001, 7),
        "low": Job(3, 4, 1, 4, 1, 1, 20, clearance=0.05, hoist_speed=0.1),
        # Two pulses and a cable that's far off leave enough sway to decide where a wall may stand.
        "wall beyond a van": beside_the_nearest_wall(
            Job(6, 2, 1.5, 10, 1, 0.8, 20, [van], pulses=2, cable_error=25)
        ),
        "wall beyond a dock": beside_the_nearest_wall(
            Job(7, 1, 2, -5, 1.2, 1, 100, [dock], pulses=2, hoist_speed=2)
        ),
        "long tick": Job(6, 2, 1.5, -8, 1, 0.8, 700, pulses=2),
        "highest lift": Job(6, 2, 1.5, 10, 1, 0.8, 20, [van, wall], lift=5.5),
        "lowest lift to a roof": with_the_lowest_lift(
            Job(12, 3, 2, -30, 1.5, 0.4, 50, [truck, roof], pulses=2)
        ),
    }

    plans = dict(zip(jobs, check_all(check, jobs.values())))
    assert len(read_trials(jobs["long haul"], plans["long haul"])) == 7
    assert "hits the wall" in plans["yard"]
    assert "move hits nothing.\n" in plans["tiny pushes"]
    assert "hits the floor" in plans["low"]
    assert "So they leave about" in plans["long tick"]


if __name__ == "__main__":
    main()
