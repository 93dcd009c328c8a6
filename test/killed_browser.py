#!/usr/bin/env python3
"""What was saved two seconds before the browser is killed is there when it's opened again."""
import time

from chromium import Browser


def kill_soon(browser):
    time.sleep(2)
    browser.kill()
    browser.start()


with Browser() as browser:
    # The longer a page has been saving, the longer Chromium puts off writing localStorage.
    tab = browser.open("?orchard=5")
    for _ in range(15):
        tab.choose("BCD")
        time.sleep(1)
        tab.press("Clear")
        time.sleep(1)
    tab.visit("?orchard=1")
    tab.choose("ADE")
    tab.harvest()
    tab.expect("Your best: 16")
    kill_soon(browser)
    tab = browser.open("?orchard=1")
    tab.expect("Your best: 16")
    tab.expect("16 of 16 in reach")
