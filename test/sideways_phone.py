#!/usr/bin/env python3
"""The page on a phone that's on its side, with the browser's font at various sizes."""
import itertools
import math
import time

from chromium import Browser, Tab, button


def element(selector):
    return f"document.querySelector({selector!r})"


def spot(letter):
    return element(f'[aria-label="Spot {letter}"] text')


class Phone(Tab):
    def __init__(self, browser, *screen):
        super().__init__(browser)
        self.call("Page.enable")
        self.call("Emulation.setTouchEmulationEnabled", enabled=True)
        self.set_screen(*screen)

    def set_screen(self, width, height, font):
        print(f"{width} by {height}, with a font of {font} px", flush=True)
        self.width, self.height = width, height
        self.call("Page.setFontSizes", fontSizes={"standard": font})
        metrics = {"width": width, "height": height, "deviceScaleFactor": 1, "mobile": True}
        self.call("Emulation.setDeviceMetricsOverride", **metrics)

    def box(self, target):
        return self.run(f"{target}.getBoundingClientRect().toJSON()")

    def middle(self, target):
        box = self.box(target)
        return box["x"] + box["width"] / 2, box["y"] + box["height"] / 2

    def shows(self, target):
        """Whether all of it is on the screen, with nothing over its top, middle or bottom."""
        return self.run(f"""{{
            const target = {target}, box = target.getBoundingClientRect()
            box.left >= 0 && box.right <= {self.width} + 0.5 &&
                [box.top + 2, box.top + box.height / 2, box.bottom - 2].every(y =>
                    target.contains(document.elementFromPoint(box.left + box.width / 2, y)))
        }}""")

    def touch(self, *points):
        for i, (x, y) in enumerate(points):
            kind = "touchMove" if i else "touchStart"
            self.call("Input.dispatchTouchEvent", type=kind, touchPoints=[{"x": x, "y": y}])
        if len(points) > 1:
            time.sleep(0.1)  # A finger that rests before it lifts doesn't fling the page.
        self.call("Input.dispatchTouchEvent", type="touchEnd", touchPoints=[])

    def slide(self, start, end):
        self.touch(*([a + (b - a) * i / 3 for a, b in zip(start, end)] for i in range(4)))

    def swipe_to(self, target, find_start):
        for _ in range(25):
            if self.shows(target):
                return
            x, y = find_start()
            distance = self.middle(target)[1] - self.height * 0.8
            self.slide((x, y), (x, y - max(-120, min(distance + (15 if distance > 0 else -15), 120))))
        assert self.shows(target), f"swipes don't reach {target}"

    def beside_board(self):
        return self.width - 40, self.height - 30

    def near_middle(self):
        """A point that isn't meant for a spot, as near to the screen's middle as there is."""
        board = self.box(element(".board"))
        spots = self.run("""[...document.querySelectorAll('.stone')]
            .map(shape => shape.getBoundingClientRect())
            .map(box => [box.x + box.width / 2, box.y + box.height / 2])""")
        for across in sorted(range(-100, 100, 5), key=abs):
            point = self.width / 2 + across, self.height * 0.6
            if all(math.dist(point, center) > board["width"] / 14 for center in spots):
                return point

    def check_nothing_scrolls_across(self):
        spilling = self.run("""[...document.querySelectorAll('html, main, aside, .advice, dialog')]
            .filter(part => part.scrollWidth > part.clientWidth).map(part => part.tagName)""")
        assert not spilling and self.run("innerWidth") == self.width, f"too wide: {spilling}"

    def check_board_and_advice(self):
        for part in [".board", ".advice", ".advice p"]:
            assert self.shows(element(part)), f"{part} doesn't all show: {self.box(element(part))}"
        board, advice = self.box(element(".board")), self.box(element(".advice"))
        assert board["right"] <= advice["left"] or board["bottom"] <= advice["top"], "they overlap"


def friends_ladder_is_played(browser, screen):
    browser.start_afresh()
    phone = Phone(browser, *screen)
    phone.visit("?orchard=5&ladder=EGI")
    phone.expect("A friend sent Hazel's ladder.")
    phone.check_board_and_advice()
    for letter in "BCD":
        phone.touch(phone.middle(spot(letter)))
    phone.expect("11 of 21 in reach")
    for target in [button("Send up the pickers"), button("Hint"), element(".crew li:last-child")]:
        phone.swipe_to(target, phone.beside_board)
    phone.check_board_and_advice()
    phone.slide(phone.middle(spot("C")), phone.middle(spot("L")))
    phone.expect_standing(["EGI", "BDL", ""])


def every_phone_has_room(browser, steps, advice):
    browser.start_afresh()
    phone = Phone(browser, 844, 390, 16)
    phone.visit("?orchard=knotty-7")
    phone.choose("ELM")
    phone.visit("?orchard=knotty-7&ladder=LMP")
    phone.play(*steps)
    phone.expect(advice)

    # These are the ends of what's promised, and both sides of where the layout changes.
    sizes = itertools.product([568, 639, 640, 667, 740, 844, 960], [320, 375, 430])
    for (width, height), font in itertools.product(sizes, [16, 20, 24]):
        if font > 16 and (width < 667 or height < 375):
            continue
        phone.set_screen(width, height, font)
        phone.run("document.querySelectorAll('*').forEach(part => part.scrollTop = 0)")
        phone.check_board_and_advice()
        phone.check_nothing_scrolls_across()
        for i in range(phone.run("document.querySelectorAll('main button').length")):
            control = f"document.querySelectorAll('main button')[{i}]"
            phone.run(f"{control}.scrollIntoView({{ block: 'nearest' }})")
            assert phone.shows(control), f"there's no room for {phone.run(control + '.outerHTML')}"
        phone.check_board_and_advice()


def swipes_reach_everything(browser, screen):
    browser.start_afresh()
    phone = Phone(browser, *screen)
    phone.visit("?orchard=5&ladder=BCD")
    phone.check_nothing_scrolls_across()
    phone.swipe_to(spot("D"), phone.near_middle)
    phone.slide(phone.middle(spot("D")), phone.middle(spot("A")))
    phone.expect_standing(["ABC", "", ""])

    # A foot in hand mustn't stop the swipes either, or be dropped by them.
    phone.choose("K")
    for target in [".advice p", ".scorecard button", ".heights li:last-child small", "h1"]:
        phone.swipe_to(element(target), phone.near_middle)
    phone.expect("One foot is down.")


with Browser() as browser:
    for screen in [(568, 320, 16), (639, 360, 16), (667, 375, 24), (844, 390, 24)]:
        friends_ladder_is_played(browser, screen)

    for steps, advice in [
        ([], "A friend sent LMP, but it would share a stone with Hazel's ladder."),
        (["BKQ", "Hint"], "A perfect harvest needs a ladder moved."),
        (["AH"], "Now the third. Each ring has the color of the highest fruit it would reach."),
        (["Send up the pickers", "Skip"], "Thin pickings, and no star yet."),
    ]:
        every_phone_has_room(browser, steps, advice)

    for screen in [(568, 320, 24), (480, 280, 16), (400, 240, 16), (320, 240, 16), (320, 330, 16)]:
        swipes_reach_everything(browser, screen)
