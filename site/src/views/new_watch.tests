import test_tabs { css, wait }
import ../desk { doing, open_desk, press, text_of }

with test_tabs

test "a new watch starts clean, and its address opens the same chart" {
  set_time_limit(2m)
  tab = open_desk()
  press(tab, "d n b")
  tab.click("Chart 1")
  tab.type(css("dialog input"), "0")
  expect tab.is_disabled("Start")
  tab.type(css("dialog input"), "42")
  tab.click("Start")
  expect text_of(tab, "#clock, #landed, .boat-card h2") == "06:00 | 0 | Kittiwake"
  expect tab.address() == "/?chart=42"

  fleet = text_of(tab, ".fleet .doing")
  tab.reload()
  expect tab.is_visible("Chart 42") and text_of(tab, ".fleet .doing") == fleet
}

test "the clock waits while the dialog is open, and backing out keeps the watch" {
  set_time_limit(2m)
  tab = open_desk(address: "/?chart=nonsense")
  press(tab, "d p")
  tab.click("Chart 1")
  wait(2s)
  tab.click("Keep this watch")
  expect text_of(tab, "#clock") == "06:00" and doing(tab, "kittiwake") == "Bound for Deep Pier"
}
