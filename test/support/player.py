"""Steps and questions that the scripts share."""
BY_SATURN = "Open Despina's Earth, Jupiter, Saturn, Neptune"
BY_URANUS = "Open Despina's Earth, Jupiter, Saturn, Uranus, Neptune"


def expect(found, wanted):
    assert found == wanted, f"expected {wanted!r}, but found {found!r}"


def heading(page):
    return " ".join(page.texts(".desk hgroup > *")).split(", to arrive")[0]


def delivered(page):
    return page.texts(".counts .delivered dd")[0]


def album(page):
    page.press("a")
    labels = page.run("[...document.querySelectorAll('.album li > button')].map(it => it.ariaLabel)")
    page.press("Escape")
    return labels


def make_party_throw(page):
    page.open()
    page.hold_answers()  # The counts aren't needed yet, and take time.
    for across, down in [(0.5277, 0.765), (0.5, 0.5)]:
        page.click("#chart", across, down)
        page.frames(8)
    page.press("p")
    page.settle()
    expect(heading(page), "For Despina, on Neptune Throw 3")
