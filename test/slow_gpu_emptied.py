#!/usr/bin/env python3
"""Checks that an emptied album regains nothing when the GPU answers late."""
import sys

sys.dont_write_bytecode = True
from support.model import FILLING, play
from support.slow_page import Page
from support.steps import Step

with Page() as page:
    # Two flights' counts haven't come.
    play(page, FILLING + [
        Step.GO_TO_BIRTHDAY, Step.THROW_AGAIN, Step.GO_TO_BIRTHDAY, Step.EMPTY_ALBUM,
        Step.NEXT_BIRTHDAY,
    ])

    # She has gone back from the birthday, but the flight has shown it.
    play(page, FILLING + [
        Step.SWITCH_POSTMASTER, Step.GO_TO_BIRTHDAY, Step.GO_TO_START, Step.EMPTY_ALBUM,
        Step.SWITCH_POSTMASTER, Step.GO_TO_BIRTHDAY, Step.NEXT_BIRTHDAY,
    ])

    # The last flight is given up, and this one isn't.
    play(page, FILLING + [
        Step.GO_TO_BIRTHDAY, Step.THROW_AGAIN, Step.EMPTY_ALBUM, Step.GO_TO_BIRTHDAY,
        Step.NEXT_BIRTHDAY,
    ])
