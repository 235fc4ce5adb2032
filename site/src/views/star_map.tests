import test_tabs { css, wait }
import ../helpers { finish_voyage, number, write_from_barnard }

with test_tabs

test "each letter's ring has grown by a light-year a year" {
  tab = write_from_barnard()
  tab.click("Wait for a letter")
  finish_voyage(tab)
  wait(1s)

  // It's 2207.96, and the innermost range ring is at 5 light-years.
  light_year = number(tab, css(".range:first-of-type"), "r") / 5.0
  rings = [".twin .wave:first-of-type", ".twin .wave:last-of-type", ".pilot .wave"]
  expect rings.map(ring => (number(tab, css(ring), "r") / light_year).to_fixed(2))
    == ["4.96", "1.96", "0.51"]
}
