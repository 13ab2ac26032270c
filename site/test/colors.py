#!/usr/bin/env python3
"""What's drawn has its colors, which a page test can't read."""
from support.chromium import Tab, open_browser

LEGEND = """all('.legend :is(line, path, circle)').map(shape => {
  const { stroke, fill, strokeWidth, strokeDasharray } = getComputedStyle(shape)
  return [shape.closest('li').textContent, shape.tagName, stroke, fill, strokeWidth, strokeDasharray]
})"""

with open_browser() as browser:
    tab = Tab(browser)
    for treatment in ["Control", "EGF"]:
        tab.click(f"Add a starting cell in {treatment}")
        tab.click("This family")
        expected = tab.run(LEGEND)
        tab.click("All trees")
        assert expected
        for shape, model in zip(tab.run(LEGEND), expected, strict=True):
            assert shape == model, f"All trees has {shape}, and This family has {model}."
