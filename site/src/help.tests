import test_tabs { css, open_tab }

test "the help's pictures show what its words say, and it lists every key" with test_tabs {
  tab = open_tab("/")
  tab.click("How to play")
  results = [1, 2, 3].map(
    n => tab.attribute(css("figure:nth-child({n}) .standalone:last-child"), "aria-label") else ""
  )
  expect results
    == ["hazelnut, julep and ginger", "ginger, ice and hazelnut", "damson, strawberry and julep"]
  expect tab.count(css(".keys dt")) == 14
  expect tab.texts(css("dialog > p > b")) == ["Specials", "Show me", "Your best"]
  tab.click("Close")
  expect tab.count(css("dialog")) == 0
}
