import test_tabs { css, open_tab }
import ./helpers { color, supplies }

test "the warden's plan is chalked only on request, costs nothing, and stays on its lane"
    with test_tabs {
  tab = open_tab("/")
  tab.click("Ask the toad warden for a hint")
  expect tab.has_text(css(".hint"), "wide V") and color(tab, 17, 8.5).a == 0
  tab.click("Chalk out the warden's plan")
  expect color(tab, 17, 8.5).a > 0 and supplies(tab) == ["36.0 m left", "2 tunnels left"]
  tab.click("Two Copses")
  expect tab.is_visible("Ask the toad warden for a hint") and color(tab, 38.5, 8).a == 0
}
