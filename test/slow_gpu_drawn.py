#!/usr/bin/env python3
"""Takes drawn steps on the party throw, while the GPU answers only when a step lets it, and compares
the album with a model of rule 8."""
import random
import sys

sys.dont_write_bytecode = True
from support.player import BY_SATURN, BY_URANUS, album, make_party_throw
from support.slow_page import Page

STEPS = ["cake", "cake", "home", "postmaster", "throw again", "frame", "answer"]

# Each of these leaves the birthday for good.
ENDINGS = ["n", "w", "c", "home"]


class Model:
    has_postmaster = is_on_chart = is_owed = False

    def take(self, step):
        if step == "cake":
            self.is_on_chart = True
        if step == "postmaster":
            self.has_postmaster = not self.has_postmaster
        if step == "c":
            self.has_postmaster = False
        if self.is_on_chart and not self.has_postmaster:
            self.is_owed = True
        if step in ENDINGS or step == "throw again":
            self.is_on_chart = False


def take(page, step):
    if step == "cake":
        page.click(".cake")
        page.frames()
    elif step == "home":
        page.click(".bar", across=0.01)
    elif step == "postmaster":
        page.click("[role=switch]")
    elif step == "throw again":
        page.press("r")
        page.press("p")
    elif step == "frame":
        page.frames()
    elif step == "answer":
        page.answer()
        page.hold_answers()
    else:
        page.press(step)


def play(page, steps):
    make_party_throw(page)
    page.hold_answers()
    model = Model()
    for count, step in enumerate(steps, 1):
        take(page, step)
        model.take(step)
        assert model.is_owed or album(page) == [], f"it has too much after {steps[:count]}"

    page.settle()
    wanted = [BY_SATURN, BY_URANUS] if model.is_owed else []
    assert album(page) == wanted, f"it should have {len(wanted)} entries after {steps}"


# To try other steps, give a seed and a number of games.
seed, games = map(int, sys.argv[1:] or [1, 8])
draw = random.Random(seed)
with Page() as page:
    for _ in range(games):
        play(page, draw.choices(STEPS, k=draw.randint(3, 8)) + [draw.choice(ENDINGS)])
