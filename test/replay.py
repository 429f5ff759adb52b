#!/usr/bin/env python3
"""Drives a separate model of the crane by the printed commands alone, and compares what it does
with the job's limits, the printed sway and every frame of the picture."""
import math
import os
import re
import subprocess
from dataclasses import dataclass
from xml.etree import ElementTree

STEP = 0.001
COMMAND = re.compile(r"^(lift|lower|\S+ push|\S+ brake) +(\d+) +(\d+) +\S+ s +\S+ s +(\S+) m", re.M)
TRIAL = re.compile(r"(\S+) m +(\S+) cm +(\S+) cm")


@dataclass
class Job:
    cable: float
    width: float
    height: float
    to: float
    speed: float
    acceleration: float
    tick: int
    more: str = ""

    def run(self):
        arguments = (
            f"--cable {self.cable} --pane {self.width}x{self.height} --to {self.to} -o a.svg "
            f"--speed {self.speed} --acceleration {self.acceleration} --tick {self.tick} {self.more}"
        )
        return subprocess.check_output([os.environ["PROGRAM"], *arguments.split()], encoding="utf-8")


@dataclass
class State:
    place: float
    speed: float
    push: float
    cable: float
    angle: float


def expect_near(actual, expected, tolerance):
    assert abs(actual - expected) <= tolerance, f"expected {expected}, but got {actual}"


def replay(job, commands, extra_cable=0.0):
    """Returns a state for each millisecond, and the sway that's left after the last command."""
    end = int(commands[-1][2]) * job.tick
    pushes, winding = [0.0] * (end + 25_000), [0.0] * (end + 25_000)
    for name, first, last, amount in commands:
        steps = range(int(first) * job.tick, int(last) * job.tick)
        for step in steps:
            if name in ("lift", "lower"):
                winding[step] = float(amount) / len(steps) * (-1 if name == "lift" else 1)
            else:
                pushes[step] += float(amount)

    states, cable = [], job.cable + extra_cable
    place = speed = angle = momentum = 0.0
    for push, wound in zip(pushes, winding):
        states.append(State(place, speed, push, cable, angle))
        arm = cable + wound / 2 + job.height / 2
        inertia = arm**2 + (job.width**2 + job.height**2) / 12
        angle += momentum / inertia * STEP / 2
        momentum -= arm * (9.80665 * math.sin(angle) + push * math.cos(angle)) * STEP
        angle += momentum / inertia * STEP / 2
        place += (speed + push * STEP / 2) * STEP
        speed += push * STEP
        cable += wound

    return states, max(abs(arm * math.sin(state.angle)) for state in states[end:])


def check_limits(job, states):
    rounding = 1.0005  # Accelerations are printed to four figures.
    assert max(abs(state.speed) for state in states) <= job.speed * rounding
    assert max(abs(state.push) for state in states) <= job.acceleration * rounding
    expect_near(states[-1].place, job.to, abs(job.to) * (rounding - 1))
    expect_near(states[-1].speed, 0, 1e-9)


def numbers(animation, attribute="values"):
    return [float(value.split()[-1]) for value in animation.get(attribute).split(";")]


def check_card(job, card, states, full_push):
    trolley, swing, cable, pane = card.findall(".//{*}svg//{*}animateTransform")
    scale = float(card.find(".//*[@class='glass']").get("width")) / job.width
    duration = float(trolley.get("dur").removesuffix("s"))
    assert numbers(cable) == numbers(pane)

    frames = list(zip(numbers(trolley), numbers(swing), numbers(cable)))
    for index, (x, degrees, length) in enumerate(frames):
        state = states[round(index / (len(frames) - 1) * duration / STEP)]
        expect_near(x, state.place * scale, 0.5)
        expect_near(length, state.cable * scale, 0.5)
        expect_near(-degrees, math.degrees(state.angle), 0.05)

    lever = card.find(".//{*}animateTransform[@calcMode='discrete']")
    starts = [round(share * duration / STEP) for share in numbers(lever, "keyTimes")]
    for first, last, degrees in zip(starts, starts[1:] + [len(states)], numbers(lever)):
        for state in states[first:last]:
            expect_near(-degrees / 36, state.push / full_push, 0.001)

    return frames[0][0], frames[-1][0]


def check(job):
    _, timed, ordinary, table, _ = job.run().split("\n\n")
    trials = [[float(cell) for cell in row] for row in TRIAL.findall(table)]
    assert len(trials) == 5
    full_push = float(COMMAND.findall(ordinary)[1][3])
    picture = ElementTree.parse("a.svg")

    ends = []
    for column, name, text in [(1, "ordinary", ordinary), (2, "timed", timed)]:
        commands = COMMAND.findall(text)
        for trial in trials:
            _, leftover = replay(job, commands, trial[0] - trials[2][0])
            expect_near(trial[column], leftover * 100, 0.15)

        states, _ = replay(job, commands)
        check_limits(job, states)
        ends.append(check_card(job, picture.find(f".//*[@class='{name}']"), states, full_push))

    assert ends[0] == ends[1]


check(Job(6, 2, 1.5, 10, 1, 0.8, 20, "--obstacle 3,6,2.5,<van&> --obstacle 11.6,12,7,wall"))
check(Job(12, 3, 2, -30, 1.5, 0.4, 50, "--obstacle -2,3,1.2 --obstacle -36,-26,6 --pulses 2"))
check(Job(8, 1, 2.5, 0.6, 2, 1, 250))  # The brakes begin before the pushes have ended.
check(Job(3, 1, 1, 0.1, 1, 0.001, 7))  # The pushes are tiny.
