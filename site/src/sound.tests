import test_tabs { open_tab }
import ./day { Day }
import ./moves { play_all }
import ./player { place }

test "the bell rings on the stroke that reaches the margin, and not before" {
  var shift = Day.monday.open(0)
  play_all(edit shift, "_________")
  expect machine_tones(:space, shift) == [clack]
  play_all(edit shift, "_")
  expect machine_tones(:space, shift).size == 3 and machine_tones(:key(:ice), shift).size == 3
}

test "muting is remembered, and leaves Space to the typewriter" with test_tabs {
  tab = open_tab("/")
  expect tab.attribute("Sound", "aria-pressed") == "true"
  tab.click("Sound")
  tab.press("space")
  expect place(tab) == 1
  tab.reload()
  expect tab.attribute("Sound", "aria-pressed") == "false"
}
