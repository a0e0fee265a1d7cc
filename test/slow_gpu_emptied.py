#!/usr/bin/env python3
"""Checks that an emptied album regains nothing when the GPU answers late."""
import sys

sys.dont_write_bytecode = True
from support.model import FILLING, play
from support.slow_page import Page

with Page() as page:
    # Two flights' counts haven't come.
    play(page, FILLING + ["cake", "throw again", "cake", "empty", "n"])

    # She has gone back from the birthday, but the flight has shown it.
    play(page, FILLING + ["postmaster", "cake", "home", "empty", "postmaster", "cake", "n"])

    # The last flight is given up, and this one isn't.
    play(page, FILLING + ["cake", "throw again", "empty", "cake", "n"])
