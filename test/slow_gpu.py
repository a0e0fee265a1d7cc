#!/usr/bin/env python3
"""Checks what reaches the album when she presses on before the GPU's counts have come."""
import sys

sys.dont_write_bytecode = True
from support.player import (
    BY_SATURN, BY_URANUS, album, delivered, expect, expect_third_throw, heading, make_party_throw,
)
from support.slow_page import Page


def show_birthday_ahead_of_counts(page):
    # The GPU is still busy with an earlier day's counts when the birthday comes.
    page.hold_answers()
    page.frames()
    page.click(".cake")
    page.frames()
    expect(delivered(page), "0")


def expect_party_throw_in_album(page):
    expect(album(page), [BY_SATURN, BY_URANUS])
    for entry in [BY_SATURN, BY_URANUS]:
        expect_third_throw(page, entry, "Despina")


def next_birthday(page):
    make_party_throw(page)
    show_birthday_ahead_of_counts(page)
    assert page.white_pixels() > 0
    page.press("n")
    page.frames(2)
    for step in [page.answer, page.settle]:
        step()
        expect(heading(page), "For Galatea, on Neptune Throw 1")
        assert delivered(page) in ["–", "0"] and page.texts(".reply, .kept") == []
        assert not any("Delivered" in text for text in page.texts(".envelope"))
        assert not any("Neptune" in text for text in page.texts(".ways button"))

    expect_party_throw_in_album(page)
    page.click(".cake")
    page.settle()
    assert abs(int(delivered(page)) - 16) <= 3


def another_throw(page, press, number):
    make_party_throw(page)
    show_birthday_ahead_of_counts(page)
    press()
    page.frames()
    page.settle()
    expect((heading(page), delivered(page)), (f"For Despina, on Neptune Throw {number}", "0"))
    expect_party_throw_in_album(page)


def home(page):
    make_party_throw(page)
    show_birthday_ahead_of_counts(page)
    page.press("Home")
    for step in [page.frames, page.answer, page.settle]:
        step()
        expect((page.texts("time"), delivered(page)), (["9 Mar 2027"], "0"))
        expect(page.texts(".reply"), [])
    expect_party_throw_in_album(page)


def with_the_postmaster_on(page):
    make_party_throw(page)
    page.click("[role=switch]")
    show_birthday_ahead_of_counts(page)
    page.press("n")
    page.settle()
    expect(album(page), [])


with Page() as page:
    next_birthday(page)
    another_throw(page, lambda: page.press("w"), 2)
    another_throw(page, lambda: page.press("r"), 3)
    another_throw(page, lambda: page.click("#chart"), 4)
    home(page)
    with_the_postmaster_on(page)
