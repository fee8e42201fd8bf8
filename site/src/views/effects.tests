import test_tabs { css, open_tab }
import ../shop { row }

test "a long list of movers is folded, and can be opened" with test_tabs {
  tab = open_tab("/")
  tab.click(row(4))
  tab.click("Move above Board & card")
  expect tab.texts(css(".flow-card .ends")) == ["Board & card → Chess 46 apps"]
  tab.click("38 more")
  expect tab.texts(css(".flow-card .names"))[0].split(',').list().size == 46
}
