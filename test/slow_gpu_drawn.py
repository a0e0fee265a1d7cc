#!/usr/bin/env python3
"""Checks what reaches the album after drawn steps, while the GPU answers late."""
import argparse
import random
import sys

sys.dont_write_bytecode = True
from support.model import ENDINGS, FILLING, play
from support.slow_page import Page
from support.steps import Step

# The birthday comes up twice as often as any other step.
STEPS = [
    Step.GO_TO_BIRTHDAY, Step.GO_TO_BIRTHDAY, Step.GO_TO_START, Step.SWITCH_POSTMASTER,
    Step.THROW_AGAIN, Step.DRAW_FRAME, Step.LET_GPU_ANSWER,
]

parser = argparse.ArgumentParser(description=__doc__)
parser.add_argument("--seed", type=int, default=1)
parser.add_argument("--games", type=int, default=8)
parser.add_argument("--emptied", action="store_true", help="empty the album during each game")
options = parser.parse_args()
draw = random.Random(options.seed)


def some_steps(fewest, most):
    return draw.choices(STEPS, k=draw.randint(fewest, most))


with Page() as page:
    for _ in range(options.games):
        if options.emptied:
            steps = FILLING + some_steps(2, 4) + [Step.EMPTY_ALBUM] + some_steps(2, 4)
        else:
            steps = some_steps(3, 8)
        play(page, steps + [draw.choice(ENDINGS)])
