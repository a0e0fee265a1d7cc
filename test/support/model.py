"""Plays steps on the party throw, while the GPU answers only when a step lets it, and compares the
album with a model of rule 8."""
from support.player import BY_SATURN, BY_URANUS, album, make_party_throw

STEPS = ["cake", "cake", "home", "postmaster", "throw again", "frame", "answer"]

# Each of these leaves the birthday for good.
ENDINGS = ["n", "w", "c", "home"]

# The album has to have something in it to be emptied.
FILLING = ["cake", "answer", "throw again"]


class Model:
    has_postmaster = is_on_chart = was_shown = is_given_up = is_owed = False

    def take(self, step):
        if step == "cake":
            self.is_on_chart = self.was_shown = True
        if step == "empty":
            self.is_owed, self.is_given_up = False, self.was_shown
        if step == "postmaster":
            self.has_postmaster = not self.has_postmaster
        if step == "c":
            self.has_postmaster = False
        if self.is_on_chart and not self.has_postmaster and not self.is_given_up:
            self.is_owed = True
        if step in ENDINGS or step == "throw again":
            self.is_on_chart = False
        if step == "throw again":
            self.was_shown = self.is_given_up = False


def take(page, step):
    if step == "cake":
        page.click(".cake")
        page.frames()
    elif step == "home":
        page.click(".bar", across=0.01)
    elif step == "postmaster":
        page.click("[role=switch]")
    elif step == "throw again":
        page.press("r")
        page.press("p")
    elif step == "empty":
        page.press("a")
        page.click(".album footer button")
        page.click("dialog button.danger")
        page.click(".album footer .end")
    elif step == "frame":
        page.frames()
    elif step == "answer":
        page.answer()
        page.hold_answers()
    else:
        page.press(step)


def play(page, steps):
    make_party_throw(page)
    page.hold_answers()
    model = Model()
    for count, step in enumerate(steps, 1):
        take(page, step)
        model.take(step)
        assert model.is_owed or album(page) == [], f"it has too much after {steps[:count]}"

    page.settle()
    wanted = [BY_SATURN, BY_URANUS] if model.is_owed else []
    assert album(page) == wanted, f"it should have {len(wanted)} entries after {steps}"
