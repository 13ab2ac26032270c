#!/usr/bin/env python3
"""An idle tab keeps showing its experiment while another saves it every few milliseconds."""
from support.chromium import Tab, open_browser

# Collects every title and warning that's ever drawn, however briefly.
WATCH = """
  window.shown = new Set()
  new MutationObserver(() => texts('.chooser, .alert').forEach(it => shown.add(it)))
    .observe(document, { subtree: true, childList: true, characterData: true })
"""
ADD_CELLS = """async (count, ms) => {
  for (let added = 0; added < count; added++) {
    labeled('button', 'Add a starting cell in Control').click()
    await new Promise(resume => setTimeout(resume, ms))
  }
}"""

with open_browser() as browser:
    busy = Tab(browser)
    busy.create_experiment("Mine")
    idle = Tab(browser, before_page=WATCH)
    for bursts, ms in enumerate([1, 3, 5, 10], start=1):
        busy.run(f"({ADD_CELLS})(50, {ms})")
        idle.wait_for(f"all('.waiting button').length === {50 * bursts}")
        shown = idle.run("[...shown]")
        assert shown == ["Mine"], f"With saves {ms} ms apart, the idle tab showed {shown}."
