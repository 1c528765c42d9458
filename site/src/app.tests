import test_tabs { css, open_tab }

with test_tabs

test "the page opens on the first lane, and any other can be picked" {
  tab = open_tab("/")
  expect tab.texts(css("h2")) == ["Mill Lane"]
  tab.click("Crossways")
  expect tab.texts(css("h2")) == ["Crossways"]
}
