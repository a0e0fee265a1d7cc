"""The steps of a game on the party throw, and how each is taken on the page."""
from enum import Enum, auto


class Step(Enum):
    GO_TO_BIRTHDAY = auto()
    GO_TO_START = auto()
    SWITCH_POSTMASTER = auto()
    THROW_AGAIN = auto()
    NEXT_BIRTHDAY = auto()
    WIDEN = auto()
    CIRCLE = auto()
    EMPTY_ALBUM = auto()
    DRAW_FRAME = auto()
    LET_GPU_ANSWER = auto()

    def __repr__(self):
        return self.name


def take(page, step):
    match step:
        case Step.GO_TO_BIRTHDAY:
            page.click(".cake")
            page.frames()
        case Step.GO_TO_START:
            page.click(".bar", across=0.01)
        case Step.SWITCH_POSTMASTER:
            page.click("[role=switch]")
        case Step.THROW_AGAIN:
            page.press("r")
            page.press("p")
        case Step.NEXT_BIRTHDAY:
            page.press("n")
        case Step.WIDEN:
            page.press("w")
        case Step.CIRCLE:
            page.press("c")
        case Step.EMPTY_ALBUM:
            page.press("a")
            page.click(".album footer button")
            page.click("dialog button.danger")
            page.click(".album footer .end")
        case Step.DRAW_FRAME:
            page.frames()
        case Step.LET_GPU_ANSWER:
            page.answer()
            page.hold_answers()
        case _:
            raise ValueError(f"{step!r} isn't a step")
