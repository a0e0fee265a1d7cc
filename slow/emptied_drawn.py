#!/usr/bin/env python3
"""Checks what an emptied album regains after drawn steps, while the GPU answers late."""
import os
import random
import sys

sys.dont_write_bytecode = True
sys.path.append(os.path.join(os.path.dirname(__file__), "../test"))
from support.model import ENDINGS, FILLING, STEPS, play
from support.slow_page import Page

# To try other steps, give a seed and a number of games.
seed, games = map(int, sys.argv[1:] or [1, 20])
draw = random.Random(seed)
with Page() as page:
    for _ in range(games):
        before, after = (draw.choices(STEPS, k=draw.randint(2, 4)) for _ in range(2))
        play(page, FILLING + before + ["empty"] + after + [draw.choice(ENDINGS)])
