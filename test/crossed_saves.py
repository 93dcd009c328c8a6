#!/usr/bin/env python3
"""Two tabs save, and neither has heard of the other's save. Both saves have to last.

Nothing is left to timing. One tab is paused just as it's about to write, to whichever storage, and
goes on only when the other's save has been seen in a third.
"""
import threading
from collections import namedtuple

from chromium import Browser, Tab, wait_until

PAUSE_AT_FIRST_WRITE = """
for (const [type, method, writes] of [
    [Storage, 'setItem', key => !key.startsWith('stet:')],  // Those keys are Stet's own.
    [IDBDatabase, 'transaction', (_, mode) => mode == 'readwrite'],
]) {
    const real = type.prototype[method]
    type.prototype[method] = function (...given) {
        if (writes(...given) && !window.was_paused) { window.was_paused = true; debugger }
        return real.apply(this, given)
    }
}"""

FIRST_LADDERS = {"knotty-7": "ELM", "1": "ADE"}

# `shows` is what the step makes its orchard say, when it's the only one. Only a link has `sent`,
# which is its ladder's letters.
Step = namedtuple("Step", "name orchard act shows sent", defaults=[None])


def link(letters, shows):
    address = f"?orchard=knotty-7&ladder={letters}"
    return Step(f"link {letters}", "knotty-7", lambda tab: tab.start_visit(address), shows, letters)


def stand(letters, shows):
    return Step(f"stand {letters}", "knotty-7", lambda tab: tab.choose(letters), shows)


KQS = link("KQS", "12 of 33 in reach")
DJP = link("DJP", "12 of 33 in reach")
AHI = stand("AHI", "13 of 33 in reach")
CLEAR = Step("clear", "knotty-7", lambda tab: tab.press("Clear"), "Hazel\nWaiting")
HARVEST = Step("harvest", "knotty-7", Tab.harvest, "Your best: 7")
BETTER_HARVEST = Step(
    "better harvest",
    "knotty-7",
    lambda tab: tab.play("AHI", "Send up the pickers", "Skip"),
    "Your best: 13",
)
FAR_HARVEST = Step("harvest in 1", "1", Tab.harvest, "Your best: 16")
FAR_CLEAR = Step("clear 1", "1", lambda tab: tab.press("Clear"), "Hazel\nWaiting")

# Each pair leaves these ladders in knotty-7, whichever of its tabs is paused.
PAIRS = [
    (AHI, KQS, ["ELM", "AHI", "KQS"]),
    (CLEAR, KQS, ["KQS"]),
    (DJP, KQS, None),  # Links stand in the order that they were opened.
    (HARVEST, KQS, ["ELM", "KQS"]),
    (FAR_HARVEST, KQS, ["ELM", "KQS"]),
    (FAR_CLEAR, KQS, ["ELM", "KQS"]),
    (HARVEST, AHI, ["ELM", "AHI"]),
    (FAR_HARVEST, HARVEST, ["ELM"]),
    (FAR_CLEAR, AHI, ["ELM", "AHI"]),
]


def cross(browser, paused_step, other_step):
    """Returns each step's tab, and a tab that watches each orchard."""
    print(f"{paused_step.name} is paused for {other_step.name}", flush=True)
    browser.start_afresh()
    watchers = {}
    for orchard in {paused_step.orchard, other_step.orchard}:
        watchers[orchard] = browser.open(f"?orchard={orchard}")
        watchers[orchard].choose(FIRST_LADDERS[orchard])
    paused, other = Tab(browser), Tab(browser)
    for tab, step in [(paused, paused_step), (other, other_step)]:
        if step.sent is None:
            tab.visit(f"?orchard={step.orchard}")
            tab.expect(" paces wide", ".crew")

    paused.call("Page.enable")
    paused.call("Debugger.enable")
    paused.call("Page.addScriptToEvaluateOnNewDocument", source=PAUSE_AT_FIRST_WRITE)
    paused.run(PAUSE_AT_FIRST_WRITE)
    acting = threading.Thread(target=paused_step.act, args=[paused])
    acting.start()
    wait_until(lambda: paused.has_heard("Debugger.paused"), bool, "wanted a write")
    other_step.act(other)
    watchers[other_step.orchard].expect(other_step.shows)
    paused.call("Debugger.resume")
    acting.join()
    return {paused_step: paused, other_step: other}, watchers


def check_both_last(browser, paused_step, other_step, ladders):
    tabs, watchers = cross(browser, paused_step, other_step)
    ladders = ladders or ["ELM", paused_step.sent, other_step.sent]
    ladders = ladders + [""] * (5 - len(ladders))

    def check(step, tab):
        if step.orchard == "knotty-7":
            tab.expect_standing(ladders)
        if step in [HARVEST, FAR_HARVEST, FAR_CLEAR]:
            tab.expect(step.shows)

    # The paused save is waited for first, since it's the one that could erase the other.
    check(paused_step, watchers[paused_step.orchard])
    watchers[other_step.orchard].visit(f"?orchard={other_step.orchard}")
    check(other_step, watchers[other_step.orchard])
    for step, tab in tabs.items():
        check(step, tab)


with Browser() as browser:
    for one, another, ladders in PAIRS:
        check_both_last(browser, one, another, ladders)
        check_both_last(browser, another, one, ladders)

    # A worse harvest that's written last doesn't replace a best that its tab hadn't heard of.
    tabs, watchers = cross(browser, HARVEST, BETTER_HARVEST)
    for tab in [tabs[HARVEST], watchers["knotty-7"]]:
        tab.visit("?orchard=knotty-7")
        tab.expect(BETTER_HARVEST.shows)

    # Where there's no room for both, mine stays, and the link's tab names the one that's left down.
    mine = stand("BKQ", "9 of 33 in reach")
    for steps in [(mine, KQS), (KQS, mine)]:
        tabs, _ = cross(browser, *steps)
        tabs[KQS].expect("A friend sent KQS, but it would share a stone with Rowan's ladder.")
        for tab in tabs.values():
            tab.expect_standing(["ELM", "BKQ", "", "", ""])
