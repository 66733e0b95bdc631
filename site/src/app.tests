import test_tabs { BrowserTab, css, open_tab, wait }
import ./flavor { Flavor }
import ./player { Silence, drawn_layers, place }

with test_tabs, Speaker = Silence {}

test "a key pours into the glass under its spout, where the heavier syrup sinks" {
  tab = open_tab("/")
  tab.click("Julep")
  expect drawn_layers(tab, 1) == ["julep"] and place(tab) == 1
  tab.click("Space")
  tab.click("Hazelnut")
  tab.click("Ice")
  tab.click("Damson")
  expect drawn_layers(tab, 1) == ["julep", "ice", "damson"]
  tab.click("Strawberry")
  tab.click("Return")
  expect drawn_layers(tab, 2) == ["hazelnut"]
}

test "a key with no glass under it pours into the tray, and still advances" {
  tab = open_tab("/")
  expect tab.count(css(".puddle")) == 0
  tab.click("Apricot")
  expect tab.count(css(".puddle.flavor-apricot")) == 1 and place(tab) == 1
  expect drawn_layers(tab, 1).is_empty()
}

test "at the margin the carriage returns by itself, and the keys are locked until it's home" {
  tab = open_tab("/")
  for _ in 0..10 { tab.click("Space") }
  expect place(tab) == 10 and tab.is_disabled("Julep")
  wait(1900ms)
  expect place(tab) == 0 and tab.is_disabled("Julep")
  wait(200ms)
  tab.click("Julep")
  expect place(tab) == 1
}

test "each key is straight below its spout, and the first glass and its ticket line up with them" {
  set_time_limit(120s)
  tab = open_tab("/")
  tab.resize(each(1024, 1920), 800)
  for flavor in Flavor.all {
    spout = middle(tab, ".bottle.flavor-{flavor.name} .tap")
    expect (middle(tab, ".key.flavor-{flavor.name}") - spout).abs() < 1.0
  }

  spout = middle(tab, ".bottle.flavor-julep .tap")
  expect (middle(tab, ".holder:nth-of-type(1) .coaster") - spout).abs() < 1.0
  expect (middle(tab, "#ticket-1") - spout).abs() < 1.0
}

fn middle(tab: BrowserTab, selector: Str) -> F64 {
  box = tab.bounding_box(css(selector))
  box.x + box.width / 2.0
}

test "on a phone nothing runs off the side, and the tallest ticket leaves the keys clear" {
  set_time_limit(120s)
  tab = open_tab("/")
  tab.resize(390, 800)
  tab.click("Fri")
  player.type_moves(tab, "JHGF_S")
  wait(1s)
  expect not tab.overflows_horizontally(css("html"))
  tickets = tab.bounding_box(css(".tickets"))
  keys = tab.bounding_box(css(".flavors"))
  expect tab.is_visible("Rinse glass 1") and tickets.y + tickets.height <= keys.y
  expect tickets.x >= 0.0 and tickets.x + tickets.width <= 390.0
  expect keys.x >= 0.0 and keys.x + keys.width <= 390.0
}

test "clicking and typing at random never breaks the page" {
  set_time_limit(180s)
  tab = open_tab("/")
  tab.run_random_steps(100)
}
