"""Reads and checks the parts that every printed plan has, with or without an attempt."""
import math
import re
from dataclasses import dataclass

from crane import FLOOR, STEP, expect_near, first_hit, replay
from viewer import of_class, shapes, words

TRIAL = re.compile(r"^(\S+ \S+) +(\S+) m((?: +\S+ cm)+)$", re.M)


def figures(text):
    return [float(figure) for figure in re.findall(r"-?\d+(?:\.\d+)?", text)]


def between(opening, text, ending):
    assert text.startswith(opening) and text.endswith(ending), text
    return text[len(opening) : -len(ending)]


@dataclass
class Trial:
    """A row of the table of leftover sway."""

    name: str
    percent: float
    length: float
    leftovers: dict  # in centimeters, by the kind of move


def read_trials(job, text, kinds=("ordinary", "timed")):
    """The five evenly spaced cables are listed, and any other has to leave more sway than they do."""
    trials = []
    for name, length, cells in TRIAL.findall(text):
        amount, way = name.split()
        sign = {"shorter": -1, "longer": 1, "measured": 0}[way]
        percent = sign and sign * float(amount.removesuffix("%"))
        leftovers = dict(zip(kinds, map(float, cells.split()[::2]), strict=True))
        trials.append(Trial(name, percent, float(length), leftovers))

    percents = [trial.percent for trial in trials]
    even = [share * job.cable_error for share in (-1, -0.5, 0, 0.5, 1)]
    assert percents == sorted({*percents, *even}) and len(percents) <= 7
    assert (percents[0], percents[-1]) == (even[0], even[-1])
    sways = {trial.percent: trial.leftovers["timed"] for trial in trials}
    assert all(sways[each] > max(map(sways.get, even)) for each in percents if each not in even)
    return trials


@dataclass
class Move:
    """A move as it was printed, and what the model makes of it on the measured cable."""

    kind: str  # ordinary, timed or attempt
    commands: list
    states: list
    stop: float  # where the trolley stops
    leftovers: list  # in centimeters, on each cable
    leftover: float  # on the measured one
    strike: float = math.inf  # when it's said to hit something

    @property
    def is_attempt(self):
        return self.kind == "attempt"


def replay_move(job, kind, commands, trials, stop):
    states, _ = replay(job, commands)
    leftovers = [trial.leftovers[kind] for trial in trials]
    [leftover] = [trial.leftovers[kind] for trial in trials if trial.percent == 0]
    return Move(kind, commands, states, stop, leftovers, leftover)


def check_title(text, commands, states):
    seconds, top_speed = figures(text.splitlines()[0])
    expect_near(seconds, commands[-1].end * STEP, 0.0051)
    expect_near(top_speed, max(abs(state.speed) for state in states), 0.0005 * (1 + top_speed))


def check_hit(said, strike):
    """Compares the words with the model's first hit. Returns the time that they give, or infinity."""
    if strike is None:
        assert said == "hits nothing", said
        return math.inf

    step, hit = strike
    title = "floor" if hit is FLOOR else f"{hit.name or 'obstacle'} at {hit.left:g} m"
    seconds = figures(said)[-1]
    assert said == f"hits the {title} after {seconds:.2f} s", said
    expect_near(seconds, step * STEP + 0.005, 0.012)  # The program gives the end of a step.
    return seconds


def check_last_line(job, line, ordinary):
    """Returns when the ordinary move is said to hit something, or infinity."""
    said = between("The timed move hits nothing. The ordinary move ", line, ".\n")
    return check_hit(said, first_hit(job, ordinary.states, ordinary.stop))


def lift_captions(page):
    shown = words(of_class("large", shapes(page, 0)))
    return [text for text in shown if text.startswith("First a lift")]


def check_asked_lift(job, opening, page, lift, cards):
    assert lift == job.lift
    assert opening.endswith("add up.\nThe lift is the one that you asked for."), opening
    assert lift_captions(page) == [f"First a lift of {job.lift:g} m, as you asked."] * cards
