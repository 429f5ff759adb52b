#!/usr/bin/env python3
"""Works out some attempts from their files, in exact fractions and with a separate model of the
crane, and compares that with all that's printed of them and with all three cards of the picture."""
import math
from dataclasses import replace
from fractions import Fraction
from itertools import groupby
from xml.etree import ElementTree

from crane import STEP, Command, Job, Obstacle
from crane import expect_near, first_hit, read_commands, replay
from folders import check_all
from picture import check_picture
from printed import between, check_asked_lift, check_hit, check_last_line, check_title, figures
from printed import read_trials, replay_move
from viewer import of_class, shapes, words


def drive(job, written):
    """Returns each tick's acceleration, the ticks that were held back, and the distance."""
    tick, limit = Fraction(job.tick, 1000), Fraction(str(job.acceleration))
    asked = {}
    for kind, percent, _, at, _, lasting in map(str.split, written.splitlines()):
        start, count = (math.floor(Fraction(each) / tick + Fraction(1, 2)) for each in (at, lasting))
        amount = limit * int(percent[:-1]) / (100 if kind == "push" else -100)
        for index in range(start, start + count):
            asked[index] = asked.get(index, 0) + amount

    pushes, speed, distance = [], 0, 0
    for index in range(max(asked) + 1):
        push = max(-limit, min(asked.get(index, 0), limit))
        after = max(0, min(speed + push * tick, Fraction(str(job.speed))))
        pushes.append((after - speed) / tick)
        distance += (speed + after) / 2 * tick
        speed = after

    return pushes, sum(pushes[index] != amount for index, amount in asked.items()), distance


def commands_for(job, pushes, lift, lower):
    commands, start = [lift], lift.end
    for push, ticks in groupby(pushes):
        end = start + len(list(ticks)) * job.tick
        if push:
            amount = float(push) * math.copysign(1, job.to)
            commands.append(Command("push" if push > 0 else "brake", start, end, amount))
        start = end

    stopped = commands[-1].end
    return [*commands, Command("lower", stopped, stopped + lower.end - lower.start, lower.amount)]


def check_table(job, text, commands, held_back):
    """Returns the swing after each row."""
    if held_back:
        text, line = text.rsplit("\n", 1)
        assert line.startswith("The drive held the lever back for ")
        expect_near(figures(line)[0], held_back * job.tick * STEP, 0.0051)

    for printed, command in zip(read_commands(job, text), commands, strict=True):
        assert (printed.name, printed.start, printed.end) == (command.name, command.start, command.end)
        expect_near(printed.amount, command.amount, 0.000051)

    swings = [figures(row)[-1] for row in text.splitlines()[2:]]
    for index, swing in enumerate(swings):
        expect_near(swing, replay(job, commands[: index + 1])[1] * 100, 0.06)

    return swings


def check_verdict(job, line, distance, strikes):
    """`strikes` has each listed cable's first hit, by its name. Returns when the attempt is said to
    hit something on the measured cable, or infinity."""
    past = math.floor(distance * 1000 + Fraction(1, 2)) - round(abs(job.to) * 1000)
    place = f"{abs(past) / 1000:g} m {'past' if past > 0 else 'short of'}" if past else "at"
    cable = next((name for name in ["as measured", *strikes] if strikes[name]), "as measured")
    ending = "." if cable == "as measured" else f" if the cable is {cable}."
    said = between(f"The attempt stops {place} the destination, and ", line, ending)
    seconds = check_hit(said, strikes[cable])
    return seconds if cable == "as measured" else math.inf


def check_captions(page, commands, swings, verdict):
    section = page.find(".//*[@class='attempt']").findall("{*}g")[2]
    for pulse, before, after in zip(commands[1:-1], swings, swings[1:]):
        for step in (pulse.start + 1, pulse.end - 1):
            [caption] = words(of_class("solid", shapes(section, step * STEP)))
            assert pulse.name in caption and figures(caption)[-2:] == [before, after], caption

    for seconds in (None, (commands[-1].end + 1) * STEP):
        assert " ".join(words(of_class("solid", shapes(section, seconds)))) == verdict


def check(case):
    job, pulses, expected = case
    written = pulses.replace("; ", "\n")
    without = job.run().split("\n\n")
    *planned, text, table, ending = job.run(written).split("\n\n")
    others_line, verdict = ending.splitlines()
    assert planned == without[:3] and f"{others_line}\n" == without[4]
    for row, old_row in zip(table.splitlines(), without[3].splitlines(), strict=True):
        assert row.startswith(old_row)

    timed, ordinary = (read_commands(job, each) for each in planned[1:])
    pushes, held_back, distance = drive(job, written)
    commands, stop = commands_for(job, pushes, timed[0], timed[-1]), math.copysign(distance, job.to)
    swings = check_table(job, text, commands, held_back)

    trials, strikes = read_trials(job, table, ("ordinary", "timed", "attempt")), {}
    for trial in trials:
        states, leftover = replay(job, commands, (job.cable - timed[0].amount) * trial.percent / 100)
        expect_near(trial.leftovers["attempt"], leftover * 100, 0.06)
        strikes[trial.name] = first_hit(job, states, stop)

    moves = [
        replay_move(job, "ordinary", ordinary, trials, job.to),
        replay_move(job, "timed", timed, trials, job.to),
        replay_move(job, "attempt", commands, trials, stop),
    ]
    moves[0].strike = check_last_line(job, without[4], moves[0])
    moves[2].strike = check_verdict(job, verdict, distance, strikes)

    check_title(text, commands, moves[2].states)
    page = ElementTree.parse("a.svg").getroot()
    check_picture(job, page, moves, [trial.name for trial in trials])
    check_captions(page, commands, swings, verdict)
    if job.lift:
        check_asked_lift(job, planned[0], page, commands[0].amount, cards=3)

    assert expected in verdict, verdict


def main():
    van, wall = Obstacle(3, 6, 2.5, "van"), Obstacle(11.6, 12, 7, "wall")
    yard = Job(6, 2, 1.5, 10, 1, 0.8, 20, [van, wall])
    roof = Job(12, 3, 2, -30, 1.5, 0.4, 50, [Obstacle(-36, -26, 6, "roof")], pulses=2)
    cases = [
        (
            yard,
            "push 100% at 0 for 0.62; push 100% at 2.54 for 0.62; "
            "brake 100% at 10.14 for 0.62; brake 100% at 12.68 for 0.62",
            "if the cable is 10% shorter",
        ),
        # It waits, goes through the wall and stops well beyond the others.
        (yard, "brake 90% at 17 for 3; push 100% at 1.51 for 2; push 7% at 2 for 9", "hits the wall"),
        # It stops on the way, and sets off again.
        (
            roof,
            "push 60% at 0 for 3.475; push 70% at 2.824 for 2; brake 100% at 20.025 for 3.5; "
            "push 50% at 25.5 for 1; brake 50% at 28.2 for 1.5",
            "hits nothing",
        ),
        # It pushes four times as hard as the plan, and sways far more.
        (
            Job(4, 2, 1, 0.05, 2, 0.8, 500, clearance=0.05),
            "push 100% at 0 for 2; brake 100% at 2 for 2",
            "hits the floor",
        ),
        # It's carried higher than the van needs, on a cable that swings faster.
        (
            replace(yard, lift=4.5),
            "push 100% at 0 for 0.62; push 100% at 1.58 for 0.62; "
            "brake 100% at 10.08 for 0.62; brake 100% at 11.66 for 2",
            "hits nothing",
        ),
    ]
    check_all(check, cases)


if __name__ == "__main__":
    main()
