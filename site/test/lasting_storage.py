#!/usr/bin/env python3
"""The browser is asked to keep its storage once for each load, and only for the person's own work."""
from support.chromium import Tab, open_browser

BACKUP = """{"settings":{"title":"Old","film":{"first_frame":1,"last_frame":100,"minutes_per_frame":10},
  "treatments":[{"id":0,"name":"Control"}]},"families":[{"number":1,"treatment":0}],
  "cells":[{"family":1,"path":"","outcome":"reached_end","note":""}]}"""
ANSWERS = {
    "yes": "return Promise.resolve(true)",
    "no": "return Promise.resolve(false)",
    "a failure": "return Promise.reject(new TypeError('Failed'))",
    "a failure at once": "throw new TypeError('Failed')",
    "silence": "return new Promise(() => {})",
}


def answering(answer):
    return f"window.asked = 0; StorageManager.prototype.persist = () => {{ asked++; {answer} }}"


def expect_asked(tab, times):
    tab.wait_until_saved()
    assert tab.run("asked") == times, f"It was asked {tab.run('asked')} times, and not {times}."
    assert not any(tab.texts("[role=alert]")), tab.texts("[role=alert]")


def track_one_cell(tab, times_asked):
    tab.click("Reached the end")
    tab.click("Undo")
    expect_asked(tab, 0)
    tab.create_experiment("Mine")
    expect_asked(tab, times_asked)
    for label in ["Add a starting cell in Control", "5", "Died"]:
        tab.click(label)
    expect_asked(tab, times_asked)
    tab.load()
    assert tab.run("labeled('g', 'Cell 1').dataset.tip") == "1 died at frame 5"
    expect_asked(tab, 0)
    tab.click("Add a starting cell in Control")
    expect_asked(tab, times_asked)


for name, answer in ANSWERS.items():
    print(f"The answer is {name}.")
    with open_browser() as browser:
        track_one_cell(Tab(browser, before_page=answering(answer)), times_asked=1)

print("The browser can't be asked.")
with open_browser() as browser:
    tab = Tab(browser, before_page="window.asked = 0; delete Navigator.prototype.storage")
    track_one_cell(tab, times_asked=0)

print("A backup is opened.")
with open_browser() as browser:
    tab = Tab(browser, before_page=answering(ANSWERS["no"]))
    tab.open_backup(BACKUP)
    expect_asked(tab, 1)
    assert tab.texts(".prompt h2") == ["Every branch is finished"]
