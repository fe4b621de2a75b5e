import test_tabs { open_tab }

with test_tabs

const key = "last-sticker"

// A tab that's frozen, or that the Back button restores, hasn't heard what other tabs have saved.
test "a cover that's out of date doesn't start over the term that another tab is playing" {
  tab = open_tab("/")
  playing = json.encode(Saved { number: 1, moves: [:open_packet] })
  tab.store(:local, key, playing, is_heard: false)
  tab.click("Start the term")
  expect tab.stored(:local, key) == playing and tab.is_visible("5 of 30")
}
