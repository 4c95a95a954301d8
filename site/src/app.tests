import test_tabs { css, open_tab, wait }

with test_tabs

test "the clock waits to be started, runs at the chosen speed, and can be paused" {
  tab = open_tab("/")
  tab.set_frame_rate(10)
  wait(1s)
  expect tab.texts(css("#clock")) == ["06:00"]
  tab.click("Play")
  wait(2150ms)
  tab.click("Pause")
  wait(1s)
  expect tab.texts(css("#clock")) == ["06:12"]
}
