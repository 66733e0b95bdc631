import test_tabs { css, open_tab, wait }
import ./player { Silence, drawn_layers, place }

with test_tabs, Speaker = Silence {}

test "a key pours into the glass under its spout, where the heavier syrup sinks" {
  tab = open_tab("/")
  tab.click("Julep")
  expect drawn_layers(tab, 1) == ["julep"] and place(tab) == 1
  tab.click("Space")
  tab.click("Hazelnut")
  tab.click("Ice")
  tab.click("Damson")
  expect drawn_layers(tab, 1) == ["julep", "ice", "damson"]
  tab.click("Strawberry")
  tab.click("Return")
  expect drawn_layers(tab, 2) == ["hazelnut"]
}

test "a key with no glass under it pours into the tray, and still advances" {
  tab = open_tab("/")
  expect tab.count(css(".puddle")) == 0
  tab.click("Apricot")
  expect tab.count(css(".puddle.flavor-apricot")) == 1 and place(tab) == 1
  expect drawn_layers(tab, 1).is_empty()
}

test "at the margin the carriage returns by itself, and the keys are locked until it's home" {
  tab = open_tab("/")
  for _ in 0..10 { tab.click("Space") }
  expect place(tab) == 10 and tab.is_disabled("Julep")
  wait(1900ms)
  expect place(tab) == 0 and tab.is_disabled("Julep")
  wait(200ms)
  tab.click("Julep")
  expect place(tab) == 1
}
