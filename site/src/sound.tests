import test_tabs { open_tab }
import ./moves { after }
import ./player { Silence, place }

test "the bell rings on the stroke that reaches the margin, and not before" {
  expect machine_tones(:space, after(:monday, "_".repeat(9))) == [clack]
  shift = after(:monday, "_".repeat(10))
  expect machine_tones(:space, shift).size == 3 and machine_tones(:key(:ice), shift).size == 3
}

test "muting silences the keys, is remembered, and leaves Space to the typewriter"
    with test_tabs, Speaker = Silence {} {
  tab = open_tab("/")
  tab.press("j")
  expect Speaker.play.calls.size == 1
  tab.click("Sound")
  tab.press("space")
  expect place(tab) == 2 and Speaker.play.calls.size == 1
  tab.reload()
  expect tab.attribute("Sound", "aria-pressed") == "false"
}

test "a real browser plays a pour, a serving, a spill and a return without a fault" with test_tabs {
  set_time_limit(120s)
  tab = open_tab("/")
  player.type_moves(tab, "JHA/")
  expect player.figures(tab) == ["8", "1/5", "1"]
}
