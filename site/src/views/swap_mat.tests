import test_tabs { BrowserTab, css }
import ../helpers { album, next_day, offer, offer_button, resume, talk_to, three_packets }

with test_tabs

// In term 1, you have spares of Clampire, Snorkeel, Wickwisp and Batellite. Dex has spares of
// Snorkeel, Glowsnail, Mothmoose, Tickatoo, Bananaconda and Drizzlamb.
fn meet_dex() -> BrowserTab {
  tab = resume(1, three_packets)
  talk_to(tab, "dex")
  tab
}

fn offer_text(tab: BrowserTab) -> Text { tab.texts(css(".summary"))[0] }

test "the piles show who needs what, and which are spares" {
  tab = meet_dex()
  expect tab.texts(css(".pile-give .need .sticker"))
    == ["Wickwisp", "Batellite", "Quadropus", "Acornet", "Bumblebear"]
  expect tab.texts(css(".pile-give .where"))
    == ["spare", "spare", "in album", "in album", "in album"]
  expect tab.texts(css(".pile-get .need .sticker"))
    == ["Mothmoose", "Tickatoo", "Drizzlamb", "Crabbit", "Comeow", "Snoozanova"]
  expect tab.count(css(".pile-get .spare")) == 3
  expect tab.count(css(".pile-give .got .tile")) == 2
    and tab.count(css(".pile-get .got .tile")) == 3
}

test "an accepted offer moves the stickers, takes five minutes and clears the mat" {
  tab = meet_dex()
  offer(tab, ["Wickwisp"], ["Mothmoose"])
  expect tab.texts(css("q")) == ["Deal. No swapsies back."]
  expect album(tab).has("Mothmoose") and album(tab).has("Wickwisp") and tab.is_visible("11 of 30")
  expect tab.texts(css(".spare-count")) == ["+2", "+1", "+1"]
  expect tab.is_visible("10 minutes of recess")
  expect offer_text(tab) == "Pick something from each side." and tab.is_disabled(offer_button)
}

test "a refused offer stays on the mat until the time runs out" {
  tab = meet_dex()
  offer(tab, ["Clampire"], ["Comeow"])
  expect tab.texts(css("q")) == ["You'll have to do better than that."]
  expect offer_text(tab) == "You give Clampire for Comeow." and tab.is_visible("10 of 30")
  offer(tab, [], [])
  expect tab.texts(css("q")) == ["Ha! Not in a million years."]
  offer(tab, [], [])
  expect offer_text(tab) == "There's no time for another offer today."
    and tab.is_disabled(offer_button)
  next_day(tab)
  expect offer_text(tab) == "Pick something from each side."
}

test "half an offer can't be made, and isn't carried to the next classmate" {
  tab = meet_dex()
  tab.click("Give Clampire")
  expect offer_text(tab) == "Now pick what you want for Clampire." and tab.is_disabled(offer_button)
  talk_to(tab, "otto")
  expect offer_text(tab) == "Pick something from each side."
}

test "a side holds four things, and no sticker is on both sides" {
  tab = meet_dex()
  for name in ["Clampire", "Snorkeel", "Wickwisp", "Batellite"] { tab.click("Give {name}") }
  expect tab.is_disabled("Give Acornet")
  tab.click("Ask for Snorkeel")
  expect offer_text(tab) == "You give Clampire, Wickwisp and Batellite for Snorkeel."
  expect not tab.is_disabled("Give Acornet")
}

test "you're warned before you peel a sticker out of your album" {
  tab = meet_dex()
  tab.click("Give Wickwisp")
  expect tab.count(css(".peel-warning")) == 0
  tab.click("Give Acornet")
  expect tab.is_visible("This peels Acornet out of your album.")
  offer(tab, [], ["Mothmoose"])
  expect not album(tab).has("Acornet") and album(tab).has("Mothmoose")
}

test "Otto gives two stickers for a sealed packet" {
  tab = resume(1, [])
  talk_to(tab, "otto")
  offer(tab, ["sealed packet 1"], ["Bookwyrm", "Snoozanova"])
  expect album(tab) == ["Bookwyrm", "Snoozanova"] and tab.is_visible("2 sealed packets")
}

test "a packet that's been ripped open leaves the offer" {
  tab = resume(1, [:open_packet, :open_packet])
  tab.click("Give sealed packet 1")
  tab.click("Ask for Crabbit")
  expect offer_text(tab) == "You give a sealed packet for Crabbit."
  tab.click("Rip one open")
  tab.click("Done")
  expect offer_text(tab) == "Now pick what you'd give for Crabbit."
    and tab.is_disabled(offer_button)
  tab.click(css(".shop button"))
  expect offer_text(tab) == "Now pick what you'd give for Crabbit."
}

test "a double click asks only once" {
  tab = meet_dex()
  tab.click("Give Clampire")
  tab.click("Ask for Comeow")
  tab.double_click(offer_button)
  expect tab.is_visible("10 minutes of recess")
}
