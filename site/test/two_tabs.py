#!/usr/bin/env python3
"""A tab keeps showing its experiment until that's deleted, however fast another tab saves it."""
import random

from support.chromium import Tab, open_browser

# Collects every title, warning and number of cells that's ever drawn, however briefly.
WATCH = """
  window.shown = new Set()
  window.counts = []
  new MutationObserver(() => {
    texts('.chooser, .alert').forEach(it => shown.add(it))
    counts.push(all('.waiting button').length)
  }).observe(document, { subtree: true, childList: true, characterData: true })
"""
ADD_CELLS = """async pauses => {
  for (const ms of pauses) {
    labeled('button', 'Add a starting cell in Control').click()
    await new Promise(resume => setTimeout(resume, ms))
  }
}"""


def check_keeps_up(busy, idle, pauses):
    busy.run(f"({ADD_CELLS})({pauses})")
    idle.wait_for(f"counts.at(-1) === {len(busy.texts('.waiting button'))}")
    shown, counts = idle.run("[[...shown], counts]")
    assert shown == busy.texts(".chooser"), f"The idle tab showed {shown}."
    assert counts == sorted(counts), f"The idle tab went back to older work: {counts}."


def own_experiment(browser):
    busy = Tab(browser)
    busy.create_experiment("Mine")
    return busy


def changed_practice(browser):
    busy = Tab(browser)
    busy.click("Reached the end")
    return busy


def one_of_two_versions(browser):
    other = own_experiment(browser)
    busy = Tab(browser)
    with busy.failing_saves():
        busy.rename("This version")
        other.rename("The other version")
        other.wait_until_saved()
    busy.click("Try saving again")
    return busy


for seed, set_up in enumerate([own_experiment, changed_practice, one_of_two_versions]):
    print(set_up.__name__)
    draw = random.Random(seed)
    with open_browser() as browser:
        busy = set_up(browser)
        busy.wait_until_saved()
        idle = Tab(browser, before_page=WATCH)
        check_keeps_up(busy, idle, [3] * 50)
        for longest in [1, 5, 30]:
            check_keeps_up(busy, idle, [draw.randint(0, longest) for _ in range(50)])

# A deletion does show, even one that comes on the heels of a save.
with open_browser() as browser:
    for saves in [0, 1, 2, 20]:
        busy = own_experiment(browser)
        idle = Tab(browser)
        busy.run(f"({ADD_CELLS})({[0] * saves})")
        for label in ["Experiments", "Delete this experiment…", "Delete"]:
            busy.click(label)
        idle.wait_for_title("Practice time-lapse")
