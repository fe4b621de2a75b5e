import test_tabs { css }
import ../helpers { album, first_monday, offer, resume, talk_to }
import ../rules/players { moves_of }
import ../rules/packets { TermNumber }

with test_tabs

test "the album shows each sticker, its spares and what each page lacks" {
  tab = first_monday(1, has_fence: false)
  expect album(tab) == [
    "Clampire", "Snorkeel", "Quadropus", "Glowsnail", "Acornet", "Bumblebear", "Wickwisp",
    "Toastoad", "Bananaconda", "Batellite",
  ]
  expect tab.texts(css(".spare-count")) == ["+2", "+1", "+1", "+1"]
  expect tab.texts(css(".page-status")) == ["3 to go", "3 to go", "5 to go", "4 to go", "5 to go"]
}

test "a gap in the album leads to those who have the sticker, spares first" {
  tab = first_monday(1, has_fence: false)
  expect tab.attribute("Find Snoozanova", "data-tip") == "Spare with Otto and Wren"
  expect tab.attribute("Find Jellybrella", "data-tip") == "No spares, but you could try Mabel"
  expect tab.attribute("Find Bubblub", "data-tip") == "Nobody has one to swap"
  expect tab.count(css(`[aria-label="Find Snoozanova"] .holders svg`)) == 2
  expect tab.count(css(`[aria-label="Find Jellybrella"] .holders svg`)) == 0
  for name in ["Otto", "Wren", "Dex", "Otto"] {
    tab.click("Find Snoozanova")
    expect tab.texts(css(".chosen strong")) == [name]
    expect tab.is_visible("Now pick what you'd give for Snoozanova.")
  }
}

test "a finished page is announced, scored and glued down" {
  // It's the second day of term 2, and Toastoad is all that's missing from Lunchbox.
  tab = resume(2, moves_of(:swapper, 2, has_fence: false)[..12], has_fence: false)
  expect tab.is_visible("★ 0 points")
  offer(tab, ["Jellybrella", "Moonmoo"], ["Toastoad"])
  expect tab.is_visible("You finished Lunchbox, for 165 points!")
  expect tab.texts(css(".points")) == ["★ 165 points"]
  expect tab.texts(css(".finished h3")) == ["Lunchbox"]
  for name in ["priya", "dex", "mabel", "otto", "wren"] {
    talk_to(tab, name)
    expect not tab.texts(css(".pile-give .sticker")).has("Toastoad")
  }
}

// What the album's cover says after this many of the swapper's moves.
fn count_after(number: TermNumber, made: Int) -> List<Text> {
  moves = moves_of(:swapper, number, has_fence: false)
  resume(number, moves[..made], has_fence: false).texts(css(".album-count"))
}

const one_to_go = "Just the last sticker to go!"

test "the album says that there's one sticker to go, until the term ends or it's complete" {
  whole = moves_of(:swapper, 3, has_fence: false).size
  expect count_after(3, whole - 1) == [one_to_go] and count_after(3, whole) == ["29 of 30"]
  expect count_after(40, 58) == [one_to_go] and count_after(40, 59) == ["Complete!"]
}
