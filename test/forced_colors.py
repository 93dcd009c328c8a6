#!/usr/bin/env python3
"""In a high-contrast theme, light or dark, what's on the page can be seen in its pixels."""
from chromium import Browser, Tab, button

# Gives `lightness(x, y)` for a picture of the page, and `differ` for two that can be told apart.
READ_PICTURE = """async png => {
    const bytes = Uint8Array.from(atob(png), character => character.charCodeAt())
    const picture = await createImageBitmap(new Blob([bytes]))
    const pen = new OffscreenCanvas(picture.width, picture.height).getContext('2d')
    pen.drawImage(picture, 0, 0)
    const { data } = pen.getImageData(0, 0, picture.width, picture.height)
    window.lightness = (x, y) => [0.21, 0.72, 0.07].reduce((sum, share, i) =>
        sum + share * (data[(Math.floor(y) * picture.width + Math.floor(x)) * 4 + i] / 255) ** 2.2, 0)
    window.differ = (a, b) => Math.max(a, b) + 0.05 >= 3 * (Math.min(a, b) + 0.05)
}"""

# Whether there's a mark inside a control, such as its icon or its words. Its border doesn't count.
IS_MARKED = """control => {
    const box = control.getBoundingClientRect(), pixels = []
    for (let y = box.top + 5; y < box.bottom - 5; y++)
        for (let x = box.left + 5; x < box.right - 5; x++) pixels.push(lightness(x, y))
    const ground = pixels.toSorted((a, b) => a - b)[pixels.length >> 1]
    return pixels.filter(pixel => differ(pixel, ground)).length >= 12
}"""


def open_themed(browser, theme, query):
    print(f"{query} in the {theme} theme", flush=True)
    browser.start_afresh()
    tab = Tab(browser)
    media = {"forced-colors": "active", "prefers-color-scheme": theme}
    media["prefers-reduced-motion"] = "reduce"  # So that no picture catches something halfway.
    tab.call("Emulation.setEmulatedMedia", features=[{"name": n, "value": media[n]} for n in media])
    size = {"width": 1280, "height": 1500, "deviceScaleFactor": 1, "mobile": False}
    tab.call("Emulation.setDeviceMetricsOverride", **size)
    tab.visit(query)
    return tab


def look(tab):
    tab.run(f"({READ_PICTURE})('{tab.call('Page.captureScreenshot')['data']}')")


def sound_button_shows(tab):
    for is_on in ["true", "false"]:
        assert tab.run(f"{button('Sound')}.ariaPressed") == is_on
        look(tab)
        assert tab.run(f"({IS_MARKED})({button('Sound')})"), f"Sound is unseen when it's {is_on}"
        tab.press("Sound")


def meter_stops_short_of_first_star(tab):
    tab.choose("BCD")
    tab.harvest()
    look(tab)
    filled, star = tab.run("""{
        const gauge = document.querySelector('.gauge').getBoundingClientRect()
        const star = document.querySelector('.target svg').getBoundingClientRect()
        const y = gauge.top + gauge.height / 2, ground = lightness(gauge.left - 5, y)
        let x = gauge.left + 3
        while (differ(lightness(x, y), ground)) x++;
        [(x - gauge.left) / gauge.width, (star.left + star.width / 2 - gauge.left) / gauge.width]
    }""")
    assert abs(filled - 9 / 21) < 0.02 and filled < star, f"the meter looks {filled:.0%} full"


def unseen_controls(tab):
    look(tab)
    controls = """[...([...document.querySelectorAll('dialog')].at(-1) ?? document)
        .querySelectorAll('button:enabled, a, .tile strong, .stars, [role=button]')]"""
    assert tab.run(f"{controls}.length") > 0
    return tab.run(f"""{controls}.filter(control => !({IS_MARKED})(control))
        .map(control => control.ariaLabel ?? control.innerText)""")


def every_control_shows(tab):
    """Goes through each screen and state of the page."""
    steps = ["BCD EGI", "Sound", "Hint", "Take it down", "Hint", "Undo", "Send up the pickers"]
    steps += ["Skip", "How to play", "Back to the orchard", "Orchards"]
    for step in steps + ["See all 200 Gentle orchards"]:
        tab.play(step)
        unseen = unseen_controls(tab)
        assert not unseen, f"after {step}, these can't be seen: {unseen}"


with Browser() as browser:
    for theme in ["light", "dark"]:
        tab = open_themed(browser, theme, "?orchard=5")
        sound_button_shows(tab)
        meter_stops_short_of_first_star(tab)
        every_control_shows(open_themed(browser, theme, "?orchard=5"))
