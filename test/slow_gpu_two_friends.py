#!/usr/bin/env python3
"""Checks that two friends' deliveries each keep their own throw when the GPU answers both late."""
import sys

sys.dont_write_bytecode = True
from support.player import (
    BY_SATURN, BY_URANUS, PARTY_TAP, album, delivered, expect, expect_third_throw, heading,
    narrow_twice,
)
from support.slow_page import Page

with Page() as page:
    page.open()
    page.hold_answers()
    for first_tap in [PARTY_TAP, (0.6271, 0.1061)]:
        narrow_twice(page, first_tap)
        page.click(".cake")
        page.frames()
        page.press("n")
    page.press("p")
    expect(album(page), [])

    page.settle()
    expect((heading(page), delivered(page)), ("For Proteus, on Neptune Throw 1", "0"))
    to_galatea = "Open Galatea's Earth, Jupiter, Neptune"
    expect(album(page), [BY_SATURN, BY_URANUS, to_galatea])
    for entry, friend in [(BY_SATURN, "Despina"), (BY_URANUS, "Despina"), (to_galatea, "Galatea")]:
        expect_third_throw(page, entry, friend)
