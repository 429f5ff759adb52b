"""Runs a script's cases side by side. Each saves an a.svg, so each gets a folder of its own."""
from concurrent.futures import ProcessPoolExecutor
from contextlib import chdir
from functools import partial
from tempfile import TemporaryDirectory


def check_in_folder(check, case):
    with TemporaryDirectory() as folder, chdir(folder):
        return check(case)


def check_all(check, cases):
    """Returns what `check` gives for each case."""
    with ProcessPoolExecutor(4) as pool:
        return list(pool.map(partial(check_in_folder, check), cases))
