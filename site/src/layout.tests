// What a player needs is in view together, on a laptop's short window and on a phone.
import test_tabs { BrowserTab, css, open_tab, wait }
import ./player { Silence, remarks, type_moves }
import ./speaker { Speaker }

with test_tabs, Speaker = Silence {}

table Screen | width: Int | height: Int {
  laptop     | 1366       | 650
  phone      | 390        | 664
}

fn expect_in_view(tab: BrowserTab, screen: Screen, selector: Str) {
  for box in tab.bounding_boxes(css(selector)) {
    expect box.y >= 0.0 and box.y + box.height <= F64(screen.height)
    expect box.x >= 0.0 and box.x + box.width <= F64(screen.width)
  }
}

test "the remarks are in view with the spouts, the four glasses, their tickets and the keys" {
  set_time_limit(120s)
  screen = each(Screen.laptop, Screen.phone)
  tab = open_tab("/")
  tab.resize(screen.width, screen.height)
  tab.click("Tue")
  type_moves(tab, "__G/__G/JH_G_DSA")
  wait(1s)
  expect remarks(tab)
    == "Apricot into glass 2. Glass 1 is right up to the red line, so a return will serve it."
  for (selector, count) in [
    (".remarks", 1), (".tap", 7), (".glass", 4), (".slip", 4), (".key", 10),
  ] {
    expect tab.count(css(selector)) == count
    expect_in_view(tab, screen, selector)
  }
}
