import test_tabs { css, open_tab, wait }
import ../helpers { buy_packets, first_monday, resume }

with test_tabs

test "a packet shows what's new, and a sticker that comes twice is new once" {
  tab = open_tab("/")
  tab.type("Term number", "1")
  tab.click("Start the term")
  tab.click("Rip one open")
  expect tab.texts(css(".find .sticker"))
    == ["Bananaconda", "Toastoad", "Snorkeel", "Wickwisp", "Clampire"]
  tab.click("Rip another (2 left)")
  expect tab.texts(css(".find .sticker"))
    == ["Bumblebear", "Clampire", "Batellite", "Batellite", "Wickwisp"]
  expect tab.texts(css(".find strong")) == ["Need!", "Got", "Need!", "Got", "Got"]
  expect tab.is_visible("2 new!")
  wait(1s)
  tab.click("Rip another (1 left)")
  expect tab.texts(css("dialog button")) == ["Done"]
  tab.click("Done")
  expect tab.is_disabled("Rip one open") and tab.is_visible("10 of 30")
}

test "a packet with nothing new says so, and leaves the album's count as it was" {
  tab = first_monday(9)
  expect tab.texts(css(".album-count")) == ["12 of 30"]
  buy_packets(tab, 1)
  tab.click("Rip one open")
  expect tab.texts(css(".find .sticker"))
    == ["Sockodile", "Toastoad", "Bumblebear", "Pearrot", "Toastoad"]
  expect tab.texts(css(".find strong")) == ["Got", "Got", "Got", "Got", "Got"]
  expect tab.texts(css(".opened h2")) == ["Got, got, got, got… got."]
  tab.click("Done")
  expect tab.texts(css(".album-count")) == ["12 of 30"]
}

test "reloading with a packet on show neither loses it nor deals it again" {
  tab = resume(1, [], has_fence: false)
  tab.click("Rip one open")
  tab.reload()
  expect tab.is_visible("5 of 30") and tab.is_visible("2 sealed packets")
}
