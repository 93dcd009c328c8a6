#!/usr/bin/env python3
"""The page on a phone that's on its side, with the browser's font at various sizes."""
import time

from chromium import Browser, Tab, button


def element(selector):
    return f"document.querySelector({selector!r})"


def spot(letter):
    return element(f'[aria-label="Spot {letter}"] .stone')


class Phone(Tab):
    def __init__(self, browser, *screen):
        super().__init__(browser)
        self.call("Page.enable")
        self.call("Emulation.setTouchEmulationEnabled", enabled=True)
        self.set_screen(*screen)

    def set_screen(self, width, height, font):
        print(f"{width} by {height}, with a font of {font} px", flush=True)
        self.width, self.height = width, height
        self.call("Page.setFontSizes", fontSizes={"standard": font})
        metrics = {"width": width, "height": height, "deviceScaleFactor": 1, "mobile": True}
        self.call("Emulation.setDeviceMetricsOverride", **metrics)

    def box(self, target):
        return self.run(f"{target}.getBoundingClientRect().toJSON()")

    def middle(self, target):
        box = self.box(target)
        return box["x"] + box["width"] / 2, box["y"] + box["height"] / 2

    def shows(self, target):
        """Whether all of it is on the screen, with nothing over its top, middle or bottom."""
        return self.run(f"""{{
            const target = {target}, box = target.getBoundingClientRect()
            box.left >= 0 && box.right <= {self.width} + 0.5 &&
                [box.top + 2, box.top + box.height / 2, box.bottom - 2].every(y =>
                    target.contains(document.elementFromPoint(box.left + box.width / 2, y)))
        }}""")

    def touch(self, *points):
        for i, (x, y) in enumerate(points):
            kind = "touchMove" if i else "touchStart"
            self.call("Input.dispatchTouchEvent", type=kind, touchPoints=[{"x": x, "y": y}])
        if len(points) > 1:
            time.sleep(0.1)  # A finger that rests before it lifts doesn't fling the page.
        self.call("Input.dispatchTouchEvent", type="touchEnd", touchPoints=[])

    def slide(self, start, end):
        self.touch(*([a + (b - a) * i / 3 for a, b in zip(start, end)] for i in range(4)))

    def swipe_to(self, target, find_start):
        for _ in range(25):
            if self.shows(target):
                return
            x, y = find_start()
            distance = self.middle(target)[1] - self.height * 0.8
            self.slide((x, y), (x, y - max(-120, min(distance + (15 if distance > 0 else -15), 120))))
        assert self.shows(target), f"swipes don't reach {target}"

    def beside_board(self):
        return self.width - 40, self.height - 30

    def check_board_and_advice(self):
        for part in [".board", ".advice", ".advice p"]:
            assert self.shows(element(part)), f"{part} doesn't all show: {self.box(element(part))}"
        board, advice = self.box(element(".board")), self.box(element(".advice"))
        assert board["right"] <= advice["left"] or board["bottom"] <= advice["top"], "they overlap"


def friends_ladder_is_played(browser, screen):
    browser.start_afresh()
    phone = Phone(browser, *screen)
    phone.visit("?orchard=5&ladder=EGI")
    phone.expect("A friend sent Hazel's ladder.")
    phone.check_board_and_advice()
    for letter in "BCD":
        phone.touch(phone.middle(spot(letter)))
    phone.expect("11 of 21 in reach")
    for target in [button("Send up the pickers"), button("Hint"), element(".crew li:last-child")]:
        phone.swipe_to(target, phone.beside_board)
    phone.check_board_and_advice()
    phone.slide(phone.middle(spot("C")), phone.middle(spot("L")))
    phone.expect_stones(["EGI", "BDL", ""])


with Browser() as browser:
    for screen in [(568, 320, 16), (639, 360, 16), (667, 375, 24), (844, 390, 24)]:
        friends_ladder_is_played(browser, screen)
