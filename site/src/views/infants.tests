import test_tabs { BrowserTab, css, open_tab }
import ../helpers {
  buy_button, buy_packets, every_bell, first_monday, next_day, offer, pick_for_infants, proposed,
  pulled, resume, ring_every_bell, saved_moves, talk_to, trade_button,
}
import ../rules/players { three_packets }
import ../rules/term { Move }

with test_tabs

fn said(tab: BrowserTab) -> Text { tab.texts(css(".fence footer p"))[0] }

fn on_offer(tab: BrowserTab) -> List<Text> { tab.texts(css(".choice:enabled")) }

fn picks(tab: BrowserTab) -> List<Text> { tab.texts(css(`.choice[aria-pressed="true"]`)) }

test "three spares of your choosing get a sealed packet, in five minutes and for no money" {
  tab = first_monday(132)
  expect tab.is_visible("The infants want Rock Pool today")
  expect on_offer(tab) == ["Clampire", "Snorkeel", "Bubblub", "Quadropus"]
  expect tab.texts(css(".fence .spares"))
    == ["1 spare", "1 spare", "0 spares", "2 spares", "0 spares", "1 spare"]
  expect tab.count(css(".fence .packet-art")) == 1
  pick_for_infants(tab, ["Clampire", "Snorkeel", "Bubblub"])
  expect said(tab) == "You give Clampire, Snorkeel and Bubblub for a sealed packet."
  tab.click(trade_button)
  for _ in 0..2 {
    expect tab.texts(css(".album .theme-0 .stuck"))
      == ["Clampire", "Snorkeel", "Bubblub +1", "Quadropus +1"]
    expect tab.texts(css(".errand p"))
      == ["1 sealed packet", "£1.20 to spend", "10 minutes of recess"]
    expect said(tab) == "Today's packet has gone." and tab.count(css(".fence .packet-art")) == 0
    expect on_offer(tab).is_empty() and tab.is_disabled(trade_button)
    tab.reload()
  }

  tab.click("Rip one open")
  expect tab.texts(css(".find .sticker"))
    == ["Quadropus", "Bumblebear", "Radishark", "Mushgrump", "Drizzlamb"]
  tab.click("Done")
  next_day(tab)
  expect tab.is_visible("The infants want Hedgerow today") and tab.count(css(".fence-news")) == 0
  expect tab.count(css(".fence .packet-art")) == 1
}

test "you pick just three, and can change your mind" {
  tab = first_monday(132)
  expect said(tab) == "Pick three of your spares." and tab.is_disabled(trade_button)
  pick_for_infants(tab, ["Quadropus", "Snorkeel"])
  expect said(tab) == "Pick one more." and tab.is_disabled(trade_button)
  pick_for_infants(tab, ["Clampire"])
  expect tab.is_disabled("Give the infants Bubblub")
  pick_for_infants(tab, ["Snorkeel", "Bubblub"])
  tab.click(trade_button)
  expect saved_moves(tab) == three_packets + [Move.trade_at_fence([0, 3, 5])]
}

test "you can start choosing while you're short, but the fence still says that you're short" {
  tab = first_monday(2)
  expect said(tab) == "You're two creatures short."
  pick_for_infants(tab, ["Jellybrella"])
  expect picks(tab) == ["Jellybrella"]
  expect said(tab) == "You're two creatures short." and tab.is_disabled(trade_button)
}

test "with one spare chosen, the fence asks for two more" {
  tab = first_monday(132)
  pick_for_infants(tab, ["Clampire"])
  expect said(tab) == "Pick two more."
}

test "the fence won't trade once recess is over" {
  tab = first_monday(132)
  pick_for_infants(tab, ["Clampire", "Snorkeel", "Bubblub"])
  buy_packets(tab, 3)
  expect said(tab) == "Recess is over, so there's no time to trade."
  expect on_offer(tab).is_empty() and tab.is_disabled(trade_button)
}

test "a swap can bring the creature that you're short of" {
  tab = first_monday(33)
  expect said(tab) == "You're one creature short." and on_offer(tab) == ["Jellybrella", "Crabbit"]
  offer(tab, ["Mothmoose"], ["Quadropus"])
  pick_for_infants(tab, ["Jellybrella", "Crabbit", "Quadropus"])
  tab.click(trade_button)
  for name in ["Jellybrella", "Crabbit", "Quadropus"] {
    expect tab.texts(css(".stuck", showing: name)) == [name]
  }

  expect tab.is_visible("1 sealed packet") and tab.is_visible("5 minutes of recess")
}

test "the packet's having gone is said before being short, and that before the time" {
  shopping: List<Move> = [:buy_packet, :buy_packet, :buy_packet]
  expect said(resume(132, shopping)) == "You're three creatures short."
  traded = three_packets + [:trade_at_fence([0, 1, 3])] + shopping
  expect said(resume(132, traded)) == "Today's packet has gone."
}

test "a classmate's offer outlasts your trade, and warns if it now takes the album's copy" {
  tab = first_monday(132)
  offer(tab, ["Clampire"], ["Fluffalo"])
  proposal = proposed(tab)
  pick_for_infants(tab, ["Clampire", "Snorkeel", "Bubblub"])
  tab.click(trade_button)
  expect proposed(tab) == proposal + ["This peels Clampire out of your album."]
  expect tab.texts(css(".summary")) == ["Shake on it, or make your own offer."]
  expect tab.texts(css(`.tile[aria-pressed="true"] .sticker`)) == ["Fluffalo"]
}

test "a spare that's swapped away is no longer picked, even when another turns up" {
  tab = first_monday(132)
  pick_for_infants(tab, ["Clampire", "Snorkeel", "Quadropus"])
  offer(tab, ["Quadropus", "Bubblub"], ["Fluffalo"])
  expect picks(tab) == ["Clampire", "Snorkeel"] and tab.is_disabled(trade_button)
  for target in [buy_button, "Rip one open", "Done"] { tab.click(target) }
  expect on_offer(tab).has("Quadropus") and picks(tab) == ["Clampire", "Snorkeel"]
}

test "two tabs can't both have the day's packet" {
  tab = first_monday(132)
  other = open_tab("/")
  pick_for_infants(tab, ["Clampire", "Snorkeel", "Bubblub"])
  pick_for_infants(other, ["Snorkeel", "Bubblub", "Quadropus"])
  tab.click(trade_button)
  expect said(other) == "Today's packet has gone." and other.is_disabled(trade_button)
}

test "the keyboard can trade, and keeps its place" {
  tab = first_monday(132)
  tab.press_in("Give the infants Clampire", "enter")
  for key in ["tab", "space", "tab", "enter", "tab", "enter", "enter"] { tab.press(key) }
  expect saved_moves(tab) == three_packets + [Move.trade_at_fence([0, 1, 3])]
  expect tab.is_focused(trade_button)
}

test "a finger can trade on a phone, and the fence fits every width" {
  tab = first_monday(132)
  tab.resize(360, 740)
  for name in ["Clampire", "Snorkeel", "Bubblub"] { tab.tap("Give the infants {name}") }
  for width in [1920, 1249, 993, 737, 481, 360] {
    tab.resize(width, 740)
    expect not tab.overflows_horizontally(css("html, .fence, .fence ul, .fence footer"))
  }

  tab.tap(trade_button)
  expect tab.is_visible("1 sealed packet")
}

const link = "The infants will trade"

fn is_in_sight(tab: BrowserTab, target: Str) -> Bool {
  box = tab.bounding_box(target)
  box.y >= 0.0 and box.y + box.height <= 740.0
}

test "on a phone, a link by the bell brings the fence into view, until you've traded" {
  tab = first_monday(132)
  tab.resize(360, 740)
  (bell, box) = (tab.bounding_box("Next day"), tab.bounding_box(link))
  expect 0.0 < box.y - bell.y - bell.height < 30.0 and box.x + box.width > bell.x
  expect is_in_sight(tab, link) and box.height >= 24.0 and not is_in_sight(tab, trade_button)
  if each(false, true) { tab.tap(link) } else { tab.press_in(link, "enter") }
  expect is_in_sight(tab, css(".fence")) and tab.address() == "/"
  for key in ["tab", "enter", "tab", "enter", "tab", "enter", "tab", "enter"] { tab.press(key) }
  expect said(tab) == "Today's packet has gone." and not tab.is_visible(link)
}

test "the link shows just while you could trade" {
  short = first_monday(33)
  expect not short.is_visible(link)
  offer(short, ["Mothmoose"], ["Quadropus"])
  expect short.is_visible(link)
  buy_packets(short, 2)
  expect not short.is_visible(link)
  expect not first_monday(132, has_fence: false).is_visible(link)
}

fn marked(tab: BrowserTab) -> List<Text> { tab.texts(css(".pick:has(.for-fence) .tile")) }

test "the mat marks a creature from today's page of which you have just one" {
  tab = first_monday(33)
  expect tab.is_visible("Ask for Crabbit") and marked(tab) == ["Quadropus"]
  offer(tab, ["Mothmoose"], ["Quadropus"])
  expect marked(tab).is_empty()
}

test "the marks are only for today's page, and go when the packet does" {
  // Trading leaves you with one Snorkeel, which Dex can spare.
  tab = resume(132, three_packets + [:trade_at_fence([0, 1, 3])])
  talk_to(tab, "dex")
  expect tab.is_visible("Ask for Snorkeel") and marked(tab).is_empty()

  // In term 1 you have just one Glowsnail, but that's from Hedgerow.
  other = first_monday(1)
  talk_to(other, "dex")
  expect other.is_visible("Ask for Glowsnail") and marked(other).is_empty()
}

test "each album page shows its weekday, and today's stands out" {
  tab = resume(1, List.filled(7, Move.ring_bell))
  expect tab.texts(css(".album-page > :is(h3, .weekday)")) == [
    "Rock Pool", "Mondays", "Hedgerow", "Tuesdays", "Attic", "Wednesdays", "Lunchbox", "Thursdays",
    "Night Sky", "Fridays",
  ]
  expect tab.texts(css(".weekday.wanted")) == ["Wednesdays"]
}

test "a term from before the fence has no fence, weekdays or marks" {
  tab = if each(false, true) {
    first_monday(33, has_fence: false)
  } else {
    resume(1, [], has_fence: false)
  }

  expect tab.count(css(".fence, .weekday, .for-fence")) == 0
  tab.click("How to play")
  expect not tab.screen().contains("fence")
}

fn fence_packets(tab: BrowserTab) -> List<Text> {
  tab.texts(css(".standings td:is(:nth-child(2), :nth-child(5))"))
    .chunks(2)
    .list()
    .map(row => row.join(" "))
}

test "the last day says how many packets each collector had from the fence" {
  tab = resume(1, every_bell)
  expect tab.texts(css(".standings th"))[4] == "Fence"
  expect fence_packets(tab) == ["Otto 2", "Dex 2", "Mabel 1", "Wren 1", "Priya 2", "You 0"]
  tab.resize(360, 740)
  expect not tab.overflows_horizontally(css("html, .standings .data-table"))
  expect not resume(1, every_bell, has_fence: false).screen().lower_ascii().contains("fence")
}

test "your trade counts on the last day, but not as a swap" {
  tab = resume(132, three_packets + [:trade_at_fence([0, 1, 3])] + every_bell)
  expect fence_packets(tab).has("You 1") and tab.count(css(".swap-log")) == 0
  expect tab.is_visible("You made no swaps this term, so there's no best or worst.")
}

fn points(tab: BrowserTab) -> List<Text> {
  names = tab.texts(css(".standings td:nth-child(2)"))
  scores = tab.texts(css(".standings td:last-child"))
  List.filled_by(names.size, row => "{names[row]} {scores[row]}")
}

const with_fence: List<Text> = [
  "Otto 440", "Dex 420", "Mabel 270", "Wren 125", "Priya 100", "You 0",
]

test "a term from before the fence plays on without it, and has it when it's tried again" {
  tab = resume(1, [], has_fence: false)
  ring_every_bell(tab)
  expect points(tab) == ["Dex 420", "Mabel 270", "Wren 125", "Otto 115", "You 0", "Priya 0"]
  expect pulled(tab).sum() == 315

  for target in ["Try this term again", "Start again"] { tab.click(target) }
  tab.reload()
  ring_every_bell(tab)
  expect points(tab) == with_fence and pulled(tab).sum() == 355
}

test "a term that's started from the cover has the fence, whose stickers are still counted" {
  tab = open_tab("/")
  tab.type("Term number", "1")
  tab.click("Start the term")
  ring_every_bell(tab)
  expect points(tab) == with_fence and pulled(tab).sum() == 355
  expect tab.texts(css(".tier li", showing: "Drizzlamb"))[0].contains("×28")
}
