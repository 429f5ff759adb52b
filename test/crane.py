"""A model of the crane. It knows the job and the printed commands, and shares no code with the
program."""
import math
import os
import re
import subprocess
from dataclasses import dataclass

STEP = 0.001
GRAVITY = 9.80665
COMMAND = re.compile(
    r"^(lift|lower|(?:\S+ )?push|(?:\S+ )?brake) +(\d+) +(\d+) +(\S+) s +(\S+) s +(\S+) m", re.M
)


def expect_near(actual, expected, tolerance):
    assert abs(actual - expected) <= tolerance, f"expected {expected}, but got {actual}"


@dataclass
class Obstacle:
    left: float
    right: float
    height: float
    name: str = ""


@dataclass
class Job:
    cable: float
    width: float
    height: float
    to: float
    speed: float
    acceleration: float
    tick: int
    obstacles: tuple = ()
    pulses: int = 3
    hoist_speed: float = 0.75
    cable_error: int = 10
    clearance: float = 0.2
    shortest_cable: float = 0.5
    lift: float = None

    def run(self, attempt=None):
        """Saves a.svg and returns the printed plan, or returns None if the job is refused."""
        arguments = ["--pane", f"{self.width}x{self.height}", "-o", "a.svg"]
        for name, value in vars(self).items():
            if name not in ("width", "height", "obstacles") and value is not None:
                arguments += ["--" + name.replace("_", "-"), str(value)]
        for each in self.obstacles:
            arguments += ["--obstacle", f"{each.left},{each.right},{each.height},{each.name}"]
        if attempt:
            arguments += ["--attempt", "-"]

        done = subprocess.run(
            [os.environ["PROGRAM"], *arguments], input=attempt, capture_output=True, encoding="utf-8"
        )
        assert done.returncode in (0, 1), done.stderr
        return done.stdout if done.returncode == 0 else None

    def support(self, place):
        def top(at):
            return max([0] + [each.height for each in self.obstacles if each.left < at < each.right])

        return min(top(place - 0.0005), top(place + 0.0005))

    def rail(self):
        return self.support(0) + self.height + self.cable

    def inertia(self, arm):
        return arm**2 + (self.width**2 + self.height**2) / 12


@dataclass
class Command:
    """It lasts from the millisecond `start` until `end`."""

    name: str
    start: int
    end: int
    amount: float


def read_commands(job, text):
    commands = []
    for name, first, last, at, lasting, amount in COMMAND.findall(text):
        command = Command(name, int(first) * job.tick, int(last) * job.tick, float(amount))
        expect_near(float(at), command.start * STEP, 0.0051)
        expect_near(float(lasting), (command.end - command.start) * STEP, 0.0051)
        commands.append(command)

    assert len(commands) == len(text.splitlines()) - 2, "a row isn't a command on whole ticks"
    return commands


@dataclass
class State:
    place: float
    speed: float
    push: float
    cable: float
    angle: float
    sway: float


def replay(job, commands, extra_cable=0.0):
    """Returns a state for each millisecond, and the sway that's left after the last command."""
    end = commands[-1].end
    pushes, winding = [0.0] * (end + 25_000), [0.0] * (end + 25_000)
    for command in commands:
        steps = range(command.start, command.end)
        for step in steps:
            if command.name in ("lift", "lower"):
                winding[step] = command.amount / len(steps) * (-1 if command.name == "lift" else 1)
            else:
                pushes[step] += command.amount

    states, cable = [], job.cable + extra_cable
    place = speed = angle = momentum = 0.0
    for push, wound in zip(pushes, winding):
        sway = (cable + job.height / 2) * math.sin(angle)
        states.append(State(place, speed, push, cable, angle, sway))
        arm = cable + wound / 2 + job.height / 2
        inertia = job.inertia(arm)
        angle += momentum / inertia * STEP / 2
        momentum -= arm * (GRAVITY * math.sin(angle) + push * math.cos(angle)) * STEP
        angle += momentum / inertia * STEP / 2
        place += (speed + push * STEP / 2) * STEP
        speed += push * STEP
        cable += wound

    return states, max(abs(state.sway) for state in states[end:])


def outlines(job, states, stop):
    """The pane's corners in each state, clockwise from its top left, on a move that ends at `stop`."""
    # The printed pushes are rounded, which would add up to millimeters over a long way.
    stretch = stop / states[-1].place
    rail = job.rail() + states[0].cable - job.cable
    half = job.width / 2
    all_corners = []
    for state in states:
        sin, cos = math.sin(state.angle), math.cos(state.angle)
        top, bottom = state.cable, state.cable + job.height
        all_corners.append([
            (state.place * stretch + down * sin + across * cos, rail - down * cos + across * sin)
            for across, down in [(-half, top), (half, top), (half, bottom), (-half, bottom)]
        ])

    return all_corners


def clip(polygon, depth):
    """The part of a polygon where `depth` is above zero."""
    kept = []
    for one, other in zip(polygon, polygon[1:] + polygon[:1]):
        here, there = depth(*one), depth(*other)
        if here > 0:
            kept.append(one)
        if (here > 0) != (there > 0):
            kept.append(tuple(a + (b - a) * here / (here - there) for a, b in zip(one, other)))

    return kept


FLOOR = Obstacle(-math.inf, math.inf, 0, "floor")


def first_within(gap, obstacles, all_corners):
    """When the pane first comes within `gap` of an obstacle, and which one, or None."""
    for step, corners in enumerate(all_corners):
        xs, ys = zip(*corners)
        left, right, bottom = min(xs) - gap, max(xs) + gap, min(ys) - gap
        for each in obstacles:
            if bottom < each.height and left < each.right and right > each.left:
                part = clip(corners, lambda x, y: each.height + gap - y)
                part = clip(part, lambda x, y: x - each.left + gap)
                if clip(part, lambda x, y: each.right + gap - x):
                    return step, each

    return None


def first_hit(job, states, stop):
    """When the pane first goes into the floor or an obstacle, and which, or None."""
    return first_within(-1e-9, [FLOOR, *job.obstacles], outlines(job, states, stop))
