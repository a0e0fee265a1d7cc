#!/usr/bin/env python3
"""Checks what an emptied album regains after drawn steps, while the GPU answers late."""
import random
import sys

sys.dont_write_bytecode = True
from support.model import ENDINGS, STEPS, play
from support.slow_page import Page

# The album has to have something in it to be emptied.
FILLING = ["cake", "answer", "throw again"]

# To try other steps, give a seed and a number of games.
seed, games = map(int, sys.argv[1:] or [1, 5])
draw = random.Random(seed)
with Page() as page:
    for _ in range(games):
        before, after = (draw.choices(STEPS, k=draw.randint(2, 4)) for _ in range(2))
        play(page, FILLING + before + ["empty"] + after + [draw.choice(ENDINGS)])

    # Two flights' counts haven't come, and then one is given up from before its birthday.
    play(page, FILLING + ["cake", "throw again", "cake", "empty", "n"])
    play(page, FILLING + ["postmaster", "cake", "home", "empty", "postmaster", "cake", "n"])
