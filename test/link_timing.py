#!/usr/bin/env python3
"""A link opens in one tab while another saves, at each of a range of delays."""
import threading
import time

from chromium import Browser, Tab, wait_until

DELAYS = [0, 20, 40, 60, 80, 100, 130, 160, 200, 300]
LINK = "?orchard=knotty-7&ladder="


def while_link_opens(tab, delay, other_step):
    opening = threading.Thread(target=tab.start_visit, args=[LINK + "KQS"])
    opening.start()
    time.sleep(delay / 1000)
    other_step()
    opening.join()
    tab.expect("in reach")


def harvest_ends(browser, delay):
    mine, linked = browser.open("?orchard=1"), Tab(browser)
    mine.choose("ADE")
    mine.press("Send up the pickers")
    while_link_opens(linked, delay, lambda: mine.run(
        "document.querySelector('.advice button')?.click()"  # That's Skip, if it hasn't ended.
    ))
    fresh = browser.open("?orchard=1")
    fresh.expect("Your best: 16")
    fresh.press("Orchards")
    assert fresh.run("document.querySelector('.tile .stars').ariaLabel") == "3 stars"
    fresh.visit("?orchard=knotty-7")
    fresh.expect("5 of 33 in reach")


def ladder_stands(browser, delay):
    mine, linked = browser.open("?orchard=knotty-7"), Tab(browser)
    mine.choose("ELM AH")
    mine.run("""new MutationObserver(() => {
        window.stood ||= document.querySelector('.spot.taken[aria-label="Spot I"]') != null
    }).observe(document.body, { subtree: true, attributes: true })""")
    while_link_opens(linked, delay, lambda: mine.choose("I"))

    # A link that comes first takes the feet out of my hand, as any other tab's move does.
    stood = mine.run("window.stood")
    for tab in [mine, linked]:
        tab.expect_standing(["ELM", "AHI", "KQS", "", ""] if stood else ["ELM", "KQS", "", "", ""])
        tab.expect("18 of 33 in reach" if stood else "12 of 33 in reach")


def second_link_opens(browser, delay):
    mine, first, second = browser.open("?orchard=knotty-7"), Tab(browser), Tab(browser)
    mine.choose("ELM")
    while_link_opens(first, delay, lambda: second.start_visit(LINK + "DJP"))
    either_order = [["ELM", "KQS", "DJP", "", ""], ["ELM", "DJP", "KQS", "", ""]]
    both = wait_until(mine.standing_spots, lambda seen: seen in either_order, "wanted both ladders")
    for tab in [first, second]:
        tab.expect_standing(both)
        tab.expect("17 of 33 in reach")


with Browser() as browser:
    for case, delays in [
        (harvest_ends, DELAYS),
        (ladder_stands, DELAYS),
        (second_link_opens, [0, 20, 40, 100]),
    ]:
        for delay in delays:
            print(f"{case.__name__}, {delay} ms after a link is opened", flush=True)
            browser.start_afresh()
            case(browser, delay)
