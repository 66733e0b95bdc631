import test_tabs { BoundingBox, BrowserTab, css, open_tab }
import ./flavor { Flavor }
import ./glass { Mark }
import ./keepsakes { Entry }
import ./player { open_with_menu, type_moves }

data NoPaper {}

NoPaper is Printer {
  fn print_page(self) {}
}

fn open_menu(words: [List<Mark>]) -> BrowserTab {
  tab = open_with_menu(words.map(word => Entry { word, customer: "Mabel", day: :monday }))
  tab.click("Keepsake menu")
  tab
}

const jibhum: List<Mark> = [:syllable(:julep), :syllable(:hazelnut)]

test "Print prints once, with the menu still open, and Close doesn't print"
    with test_tabs, Printer = NoPaper {} {
  tab = open_menu([jibhum])
  expect Printer.print_page.calls.size == 0
  tab.click("Print")
  expect Printer.print_page.calls.size == 1 and tab.texts(css("dialog h3")) == ["Jibhum"]
  tab.click("Close")
  expect Printer.print_page.calls.size == 1 and tab.count(css("dialog")) == 0
}

test "on paper the menu has each drink's name, recipe and glass, and no buttons" with test_tabs {
  set_time_limit(120s)
  tab = open_menu([jibhum])
  tab.click("Print")
  expect tab.texts(css("dialog button")) == ["Print", "Close"]
  tab.set_printing(true)
  expect tab.texts(css("dialog button")).is_empty()
  expect tab.texts(css("dialog :is(h2, h3, p)")) == [
    "Keepsake Menu",
    "1 drink, typed fresh at the Soda Fountain",
    "Jibhum",
    "From the bottom: hazelnut and julep.",
    "First poured for Mabel, on a Monday",
  ]
  expect tab.texts(css("dialog .layer")) == ["J", "H"]
}

test "on paper a drink that a slosh finished says so, and has no last hyphen" with test_tabs {
  set_time_limit(120s)
  tab = open_tab("/")
  tab.click("Tue")
  type_moves(tab, "___G_DSA/")
  tab.reload()
  tab.click("Keepsake menu")
  tab.set_printing(true)
  expect tab.texts(css(".items :is(h3, p)")) == [
    "Glodeesipaloo",
    "From the bottom: damson, strawberry and apricot. Finished by a slosh.",
    "First poured for Otis, on a Tuesday",
  ]
}

fn is_inside(inner: BoundingBox, outer: BoundingBox) -> Bool {
  outer.x <= inner.x
    and inner.x + inner.width <= outer.x + outer.width
    and outer.y <= inner.y
    and inner.y + inner.height <= outer.y + outer.height
}

test "a long menu runs on down the paper, and nothing is cut off" with test_tabs {
  set_time_limit(120s)
  pairs = Flavor.all.flat_map(first => {
    Flavor.all.map(second => [Mark.syllable(first), :syllable(second)].list())
  })

  tab = open_menu(pairs + [List.filled(30, Mark.syllable(:apricot))])

  // This is an A4 sheet inside its margins.
  (width, height) = (718, 1047)
  tab.resize(width, height)
  tab.set_printing(true)
  card = tab.bounding_box(css("dialog"))
  expect card.x == 0.0 and card.y == 0.0 and card.width == F64(width) and card.height > F64(height)
  expect not tab.overflows_horizontally(css("dialog"))
  drinks = tab.bounding_boxes(css("dialog li"))
  expect drinks.size == 50 and drinks.all(drink => is_inside(drink, card))
}
