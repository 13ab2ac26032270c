#!/usr/bin/env python3
"""With 10,000 cells, Fates opens within a second, and its CSV agrees with Python's fractions. A
swap among them moves just the two lines."""
import bisect
import collections
import json
import random
import time
from fractions import Fraction

from support.chromium import Tab, open_browser

CELLS = 10_000

SECONDS_TO_OPEN = """(async () => {
  const painted = () => new Promise(resume => requestAnimationFrame(() => setTimeout(resume)))
  labeled('button', 'This family').click()
  await painted()
  const start = performance.now()
  labeled('button', 'Fates').click()
  do { await painted() } while (all('.panel table').length < 2)
  return (performance.now() - start) / 1000
})()"""
KEEP_DOWNLOAD = """{
  const create = URL.createObjectURL
  URL.createObjectURL = file => create(window.downloaded = file)
}"""


def grow(last_frame, rng):
    """Returns an experiment's backup, and the last age and the outcome of each of its daughters."""
    families, cells, daughters = [], [], []

    def follow(path, born):
        frame = born + max(1, round(rng.gauss(0.2, 0.05) * last_frame))
        ending = rng.choices(["divided", "died", "left"], [8, 1, 1])[0]
        if frame > last_frame:
            ending = "reached_end"
        outcome = ending if ending == "reached_end" else {ending: frame}
        cells.append({"family": len(families), "path": path, "outcome": outcome, "note": ""})
        if path:
            last_seen = {"reached_end": last_frame, "left": frame - 1}.get(ending, frame)
            daughters.append((last_seen - born, ending))
        if ending == "divided":
            follow(path + "a", frame)
            follow(path + "b", frame)

    while len(cells) < CELLS:
        families.append({"number": len(families) + 1, "treatment": 0})
        follow("", 0)

    film = {"first_frame": 0, "last_frame": last_frame, "minutes_per_frame": 1}
    settings = {"title": "Many", "film": film, "treatments": [{"id": 0, "name": "Control"}]}
    return json.dumps({"settings": settings, "families": families, "cells": cells}), daughters


def four_decimals(share):
    return f"{int(share * 10_000 + Fraction(1, 2)) / 10_000:.4f}"


def expected_rows(daughters):
    ages, endings = sorted(age for age, _ in daughters), collections.Counter(daughters)
    divided, died, waiting = Fraction(0), Fraction(0), Fraction(1)
    for age in sorted({age for age, ending in daughters if ending in ("divided", "died")}):
        n, d, x = len(ages) - bisect.bisect_left(ages, age), endings[age, "divided"], endings[age, "died"]
        divided, died = divided + waiting * d / n, died + waiting * x / n
        waiting *= Fraction(n - d - x, n)
        yield f"Control,{age},{age}.000,{n},{d},{x},{four_decimals(divided)},{four_decimals(died)}"


def open_many(browser, last_frame):
    backup, daughters = grow(last_frame, random.Random(14))
    tab = Tab(browser, before_page=KEEP_DOWNLOAD)
    tab.open_backup(backup)
    return tab, daughters


# In the longest time-lapse nearly every cell has an age of her own, so the fractions are longest.
for last_frame in [600, 999_999]:
    with open_browser() as browser:
        tab, daughters = open_many(browser, last_frame)

        # The best of three leaves out a moment when the machine was busy with something else.
        seconds = [tab.run(SECONDS_TO_OPEN) for _ in range(3)]
        print(f"With {last_frame} frames, Fates opened in", *(f"{it:.2f} s" for it in seconds))
        assert min(seconds) < 1

        tab.click("Download these curves (CSV)")
        tab.wait_for("window.downloaded")
        rows = tab.run("downloaded.text()").splitlines()[1:]
        for row, expected in zip(rows, expected_rows(daughters), strict=True):
            assert row == expected, f"The CSV has {row}, and should have {expected}."


def download_cells(tab):
    tab.run("window.downloaded = null")
    tab.click("Download")
    tab.click("Backup (JSON)")
    tab.wait_for("window.downloaded")
    cells = json.loads(tab.run("downloaded.text()"))["cells"]
    return {(cell["family"], cell["path"]): cell["outcome"] for cell in cells}


with open_browser() as browser:
    tab, _ = open_many(browser, 600)
    before = download_cells(tab)
    last = max(family for family, _ in before)
    tab.run(tab.find("[role=button]", f"Cell {last}") + ".dispatchEvent(new MouseEvent('click', { bubbles: true }))")
    tab.click("Swap with…")
    tab.type("The other cell's full name", "1")
    start = time.monotonic()
    tab.click("Swap")
    tab.wait_for(f"texts('#notice')[0] === '{last} and 1 swapped.'")
    tab.wait_until_saved()
    print(f"A swap was made and saved in {time.monotonic() - start:.2f} s")

    tab.load()
    moved = {1: last, last: 1}
    expected = {(moved.get(family, family), path): outcome for (family, path), outcome in before.items()}
    assert download_cells(tab) == expected != before
