#!/usr/bin/env python3
"""When the browser refuses to read its storage, the page warns that an experiment may be missing."""
from support.chromium import Tab, open_browser

WARNING = "Some of what's saved in this browser couldn't be read, so an experiment may be missing."
REFUSE = "const refuse = () => { throw new DOMException('Refused', 'SecurityError') };"
REFUSALS = {
    "the database won't open": "IDBFactory.prototype.open = refuse",
    "it opens but can't be read": "IDBDatabase.prototype.transaction = refuse",
    "the site is allowed no storage": """
        for (const name of ['indexedDB', 'localStorage', 'sessionStorage'])
          Object.defineProperty(window, name, { get: refuse })
    """,
}

with open_browser() as browser:
    Tab(browser).create_experiment("Mine")
    for name, refusal in REFUSALS.items():
        alerts = Tab(browser, before_page=REFUSE + refusal).texts(".alert")
        assert alerts == [WARNING], f"When {name}, the page says {alerts}."

    # Once it can be read, the experiment is back and the warning has gone.
    assert Tab(browser).texts(".chooser, .alert") == ["Mine"]
