import test_tabs { css, open_tab }
import ../rules/conditions { Condition }
import ../testing/page_helpers { open_shop, row }

test "a long list of movers is folded, and can be opened" with test_tabs {
  tab = open_tab("/")
  tab.click(row(4))
  tab.click("Move above Board & card")
  expect tab.texts(css(".flow-card .ends")) == ["Board & card → Chess 46 apps"]
  tab.click("38 more")
  expect tab.texts(css(".flow-card .names"))[0].split(',').list().size == 46
}

test "each kind of preview counts the whole branch that it's about" with test_tabs {
  tab = open_shop([:pin("Kingside", 2)])
  tab.click(row(1))
  tab.click("Move")
  tab.click("Down")
  tab.click("In")

  // Audio accepts no game, so only the pinned one stays.
  expect tab.texts(css(".destination")) == ["Last in Audio"]
  expect tab.texts(css(".traffic div")) == ["0 would arrive", "4 would leave"]
  tab.click("Cancel")

  tab.click("Edit")
  tab.type("Has none of", "#board")
  tab.press("enter")
  expect tab.texts(css(".traffic dd")) == ["0", "2"]
  tab.click("Cancel")

  tab.click("Delete")
  tab.click("Unpin Kingside")
  expect tab.texts(css(".traffic dd")) == ["0", "5"]
}

test "a preview names the findings that would come and go, but not a deleted category's"
    with test_tabs {
  tab = open_shop([:set_shelf_limit(2)])
  tab.click(row(2))
  tab.click("Delete")
  expect tab.texts(css(".consequences li"))
    == ["Chess would no longer be starved.", "Chess would be crowded."]
  tab.click("Cancel")

  tab.click(row(3))
  tab.click("Move")
  tab.click("In")
  expect tab.texts(css(".consequences li"))
    == ["Chess would no longer be starved.", "Board would no longer be crowded."]
  tab.click("Cancel")

  tab.click(row(5))
  tab.click("Move")
  tab.click("Up")
  tab.click("In")
  expect tab.texts(css(".consequences li"))
    == ["Podcasts would no longer be starved.", "Podcasts would match nothing."]
}

test "two categories of one name are told apart without a pointer" with test_tabs {
  tab = open_shop([:split(4, ["podcast"]), :redefine(5, "Podcast", Condition.tagged("podcast"))])
  tab.click(row(5))
  tab.click("Move above Audio")
  expect tab.texts(css(".flow-card .ends")) == ["Audio › Podcast → Podcast 1 app"]
  expect tab.texts(css(".consequences li"))
    == ["Podcast would no longer be starved.", "Audio › Podcast would match nothing."]
}
