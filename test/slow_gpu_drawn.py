#!/usr/bin/env python3
"""Checks what reaches the album after drawn steps, while the GPU answers late."""
import random
import sys

sys.dont_write_bytecode = True
from support.model import ENDINGS, STEPS, play
from support.slow_page import Page

# To try other steps, give a seed and a number of games.
seed, games = map(int, sys.argv[1:] or [1, 8])
draw = random.Random(seed)
with Page() as page:
    for _ in range(games):
        play(page, draw.choices(STEPS, k=draw.randint(3, 8)) + [draw.choice(ENDINGS)])
