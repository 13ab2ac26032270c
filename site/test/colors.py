#!/usr/bin/env python3
"""What's drawn has its colors, which a page test can't read."""
from support.chromium import Tab, open_browser

LEGEND = """all('.legend :is(line, path, circle)').map(shape => {
  const { stroke, fill, strokeWidth, strokeDasharray } = getComputedStyle(shape)
  return [shape.closest('li').textContent, shape.tagName, stroke, fill, strokeWidth, strokeDasharray]
})"""

# The style rules that paint some element with a treatment's or an outcome's color, where it has none.
UNPAINTED = """{
  const flatten = parent => [...parent.cssRules ?? []].flatMap(rule => [rule, ...flatten(rule)])
  const rules = [...document.styleSheets].flatMap(flatten).filter(rule => rule.selectorText)
  const lacks = (rule, color) => rule.style.cssText.includes(`var(${color})`)
    && all(rule.selectorText).some(it => !getComputedStyle(it).getPropertyValue(color))
  rules.filter(rule => lacks(rule, '--hue') || lacks(rule, '--outcome')).map(rule => rule.selectorText)
}"""

# A box has an outline as strong as its median's, and lets the pointer through to the dots under it.
BOX = """{
  const [box, median] = ['rect', '.median'].map(it => getComputedStyle(all(`.strips ${it}`)[0]));
  [box.stroke === median.stroke, box.opacity, box.strokeOpacity, box.pointerEvents]
}"""

with open_browser() as browser:
    tab = Tab(browser)
    for treatment in ["Control", "EGF"]:
        tab.click(f"Add a starting cell in {treatment}")
        tab.click("This family")
        expected = tab.run(LEGEND)
        tab.click("All trees")
        assert expected
        for shape, model in zip(tab.run(LEGEND), expected, strict=True):
            assert shape == model, f"All trees has {shape}, and This family has {model}."

    for panel in tab.texts("[role=tab]"):
        tab.click(panel)
        assert not tab.run(UNPAINTED), f"Under {panel}, there's no color for {tab.run(UNPAINTED)}."

    tab.click("Treatments")
    assert tab.run(BOX) == [True, "1", "1", "none"], f"The box has {tab.run(BOX)}."
