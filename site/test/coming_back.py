#!/usr/bin/env python3
"""Back brings a tab to its own experiment's latest work, whether or not the browser kept the page."""
from support.chromium import Tab, open_browser


def divide(tab, frame):
    for label in [*str(frame), "Divided"]:
        tab.click(label)


# Chromium doesn't keep a page that listens for "unload" in its back/forward cache.
for before_page in ["", "addEventListener('unload', () => {})"]:
    with open_browser() as browser:
        one = Tab(browser)
        one.create_experiment("Trial")
        one.click("Add a starting cell in Control")
        one.wait_until_saved()
        two = Tab(browser, before_page=before_page)

        with one.failing_saves():
            divide(one, 45)
        divide(two, 60)
        two.wait_until_saved()
        one.wait_for("all('.alert').length")
        one.click("Try saving again")
        one.rename("Other")
        one.wait_until_saved()

        two.call("Page.navigate", url=two.address + "licenses.txt")
        two.wait_for("location.pathname === '/licenses.txt'")
        for title in ["Trial", "Other"]:
            for label in ["Experiments", title, "Reached the end"]:
                one.click(label)
            one.wait_until_saved()

        history = two.call("Page.getNavigationHistory")
        two.call("Page.navigateToHistoryEntry", entryId=history["entries"][history["currentIndex"] - 1]["id"])
        two.wait_for("window.texts && texts('.prompt b')[1] === '1b'")
        shown = two.texts(".chooser, .prompt b")
        assert shown == ["Trial", "frame 60", "1b"], f"The tab came back on {shown}."
