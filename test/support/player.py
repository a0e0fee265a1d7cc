"""Steps and questions that the scripts share."""
BY_SATURN = "Open Despina's Earth, Jupiter, Saturn, Neptune"
BY_URANUS = "Open Despina's Earth, Jupiter, Saturn, Uranus, Neptune"

# The first tap of the party throw, as shares of the chart's width and height.
PARTY_TAP = (0.5277, 0.765)


def expect(found, wanted):
    assert found == wanted, f"expected {wanted!r}, but found {found!r}"


def heading(page):
    return " ".join(page.texts(".desk hgroup > *")).split(", to arrive")[0]


def delivered(page):
    return page.texts(".counts .delivered dd")[0]


def album(page):
    page.press("a")
    labels = page.run("[...document.querySelectorAll('.album li > button')].map(it => it.ariaLabel)")
    page.press("Escape")
    return labels


def narrow_twice(page, first_tap):
    """Taps there, and then in the middle of the next chart, and pauses once that has zoomed in."""
    for across, down in [first_tap, (0.5, 0.5)]:
        page.click("#chart", across, down)
        page.frames(8)
    page.press("p")


def make_party_throw(page):
    page.open()
    page.hold_answers()  # The counts aren't needed yet, and take time.
    narrow_twice(page, PARTY_TAP)
    page.settle()
    expect(heading(page), "For Despina, on Neptune Throw 3")


def expect_third_throw(page, entry, friend):
    page.press("a")
    page.click(f'[aria-label="{entry}"]')
    expect(heading(page), f"For {friend}, on Neptune Throw 3")
