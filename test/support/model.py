"""Plays steps on the party throw, while the GPU answers only when a step lets it, and compares the
album with a model of rule 8."""
from support.player import BY_SATURN, BY_URANUS, album, make_party_throw
from support.steps import Step, take

# Each of these leaves the birthday for good.
ENDINGS = [Step.NEXT_BIRTHDAY, Step.WIDEN, Step.CIRCLE, Step.GO_TO_START]

# The album has to have something in it to be emptied.
FILLING = [Step.GO_TO_BIRTHDAY, Step.LET_GPU_ANSWER, Step.THROW_AGAIN]


class Model:
    has_postmaster = is_on_chart = was_shown = is_given_up = is_owed = False

    def take(self, step):
        if step == Step.GO_TO_BIRTHDAY:
            self.is_on_chart = self.was_shown = True
        if step == Step.EMPTY_ALBUM:
            self.is_owed, self.is_given_up = False, self.was_shown
        if step == Step.SWITCH_POSTMASTER:
            self.has_postmaster = not self.has_postmaster
        if step == Step.CIRCLE:
            self.has_postmaster = False
        if self.is_on_chart and not self.has_postmaster and not self.is_given_up:
            self.is_owed = True
        if step in ENDINGS or step == Step.THROW_AGAIN:
            self.is_on_chart = False
        if step == Step.THROW_AGAIN:
            self.was_shown = self.is_given_up = False


def play(page, steps):
    make_party_throw(page)
    page.hold_answers()
    model = Model()
    for count, step in enumerate(steps, 1):
        take(page, step)
        model.take(step)
        assert model.is_owed or album(page) == [], f"it has too much after {steps[:count]}"

    page.settle()
    wanted = [BY_SATURN, BY_URANUS] if model.is_owed else []
    assert album(page) == wanted, f"it should have {len(wanted)} entries after {steps}"
