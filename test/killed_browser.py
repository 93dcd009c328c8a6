#!/usr/bin/env python3
"""What was saved two seconds before the browser is killed is there when it's opened again."""
import time

from chromium import Browser

# Each way to save, in an orchard of its own: the address, the steps, and the ladders that it leaves.
SAVES = [
    ("gentle-1", ["BCK EJN"], ["BCK", "EJN", ""]),
    ("3", ["ADG", "D I"], ["AGI", ""]),
    ("4", ["ADH GIJ", "Take down Hazel's ladder"], ["", "GIJ", ""]),
    ("5", ["BCD EGI", "Undo", "Undo", "Redo"], ["BCD", "", ""]),
    ("1", ["ADE", "Send up the pickers", "Skip", "Clear"], [""]),
    ("wild-3&ladder=BFJ", [], ["BFJ", "", "", ""]),
    ("knotty-7", ["ELM"], ["ELM", "", "", "", ""]),
]


def kill_soon(browser):
    time.sleep(2)
    browser.kill()
    browser.start()


def every_kind_of_save(browser):
    for address, steps, _ in SAVES:
        browser.open(f"?orchard={address}").play(*steps)
    kill_soon(browser)

    # Whatever is opened first has to wait for what was saved, be it a link or no orchard at all.
    browser.open("?orchard=knotty-7&ladder=KQS").expect_standing(["ELM", "KQS", "", "", ""])
    kill_soon(browser)
    tab = browser.open("")
    tab.expect("Orchard 2 of 12")
    for address, _, ladders in SAVES[:-1]:
        tab.visit(f"?orchard={address.split('&')[0]}")
        tab.expect_standing(ladders)
    tab.visit("?orchard=knotty-7")
    tab.expect_standing(["ELM", "KQS", "", "", ""])


def harvest_after_long_play(browser):
    # The longer a page has been saving, the longer Chromium puts off writing localStorage.
    tab = browser.open("?orchard=5")
    for _ in range(15):
        tab.choose("BCD")
        time.sleep(1)
        tab.press("Clear")
        time.sleep(1)
    tab.visit("?orchard=1")
    tab.choose("ADE")
    tab.harvest()
    tab.expect("Your best: 16")
    kill_soon(browser)
    tab = browser.open("?orchard=1")
    tab.expect("Your best: 16")
    tab.expect("16 of 16 in reach")


for case in [every_kind_of_save, harvest_after_long_play]:
    with Browser() as browser:
        case(browser)
