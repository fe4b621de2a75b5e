import test_tabs { css, wait }
import ../rules/players { three_packets }
import ../rules/term { Move }
import ../helpers {
  album, buy_packets, every_bell, meet, next_day, offer, offer_button, offer_move, pictured,
  proposed, refused_by_dex, resume, talk_to,
}

with test_tabs

test "a counteroffer does what it says, and takes no time" {
  tab = refused_by_dex("Crabbit")
  expect proposed(tab) == ["Dex's counteroffer: you give Clampire and Wickwisp for Crabbit."]
  expect pictured(tab, ".proposal") == [["Clampire", "Wickwisp"], ["Crabbit"]]
  tab.click("Shake on it")
  expect album(tab).has("Crabbit") and tab.texts(css(".spare-count")) == ["+1", "+1", "+1"]
  expect tab.is_visible("10 minutes of recess")
  expect tab.count(css(".proposal")) == 0 and tab.count(css(".thought")) == 0
}

test "a counteroffer can still be taken once recess is over" {
  tab = refused_by_dex("Crabbit")
  buy_packets(tab, 2)
  expect tab.is_visible("Recess is over")
  tab.click("Shake on it")
  expect album(tab).has("Crabbit")
}

test "Otto takes his own counteroffer when you put it on the mat" {
  tab = meet("otto", 1, has_fence: false)
  offer(tab, ["Clampire"], ["Orbowl"])
  expect proposed(tab) == ["Otto's counteroffer: you give Clampire and Batellite for Orbowl."]
  offer(tab, ["Batellite"], [])
  expect tab.texts(css("q")) == ["Deal! Deal! Deal!"] and album(tab).has("Orbowl")
  expect tab.is_visible("10 minutes of recess")
}

test "meeting a counteroffer on the mat is free, even once recess is over" {
  tab = refused_by_dex("Crabbit")
  buy_packets(tab, 2)
  expect tab.texts(offer_button) == ["Offer 5 min"] and tab.is_disabled(offer_button)
  tab.click("Give Wickwisp")
  expect tab.texts(offer_button) == ["Offer free"]
  expect tab.texts(css(".summary")) == ["You give Clampire and Wickwisp for Crabbit."]
  tab.click(offer_button)
  expect album(tab).has("Crabbit")
}

test "a counteroffer lapses once Dex has seen enough to think it a bad deal" {
  tab = refused_by_dex("Crabbit")
  talk_to(tab, "priya")
  offer(tab, ["Wickwisp"], ["Drizzlamb"])
  talk_to(tab, "dex")
  expect tab.count(css(".proposal")) == 0
}

test "Dex's offer ends when you make him a different one" {
  tab = refused_by_dex("Comeow")
  next_day(tab)
  expect tab.has_text(css(".proposal"), "for Comeow")
  offer(tab, ["Quadropus", "Acornet"], ["Drizzlamb"])
  expect album(tab).has("Drizzlamb") and tab.count(css(".proposal")) == 0
}

test "Otto stays fooled by a decoy, even after taking it as part of his counteroffer" {
  asks = [offer_move(:otto, [5], [21]), offer_move(:otto, [5], [0])]
  tab = resume(3, three_packets + asks, has_fence: false)
  talk_to(tab, "otto")
  expect pictured(tab, ".proposal") == [["Quadropus", "Pearrot"], ["Clampire"]]
  tab.click("Shake on it")
  expect tab.has_text(css(".speech"), "Otto suspects you need Pearrot.")
}

test "the day after you ask, Dex comes to you with an offer" {
  tab = refused_by_dex("Comeow")
  expect tab.count(css(".psst")) == 0
  next_day(tab)
  expect tab.count(css(".psst")) == 1 and tab.count(css(".kid-dex .psst")) == 1
  expect tab.texts(css("q")) == ["Word is, someone's desperate for Comeow."]
  expect proposed(tab) == ["Dex's offer: you give Wickwisp and Batellite for Comeow."]
  tab.click("Shake on it")
  expect album(tab).has("Comeow") and tab.is_visible("15 minutes of recess")
}

test "Dex doesn't ask for Pearrots in return for the Pearrot that was your decoy" {
  tab = meet("dex", 3, has_fence: false)
  offer(tab, ["Quadropus"], ["Donewt", "Pearrot"])
  next_day(tab)
  expect tab.attribute(css(".kid-dex .thought"), "aria-label") == "Dex suspects you need Pearrot"
  expect tab.count(css(".proposal")) == 0 and tab.count(css(".psst")) == 0
}

test "Dex doesn't put Moonmoo among the stickers that he wants for Moonmoo" {
  tab = meet("dex", 2, has_fence: false)
  offer(tab, ["Jellybrella"], ["Drizzlamb", "Moonmoo"])
  next_day(tab)
  expect proposed(tab) == [
    "Dex's offer: you give Jellybrella, Bookwyrm, Comeow and Fluffalo for Moonmoo.",
    "You already have Moonmoo.",
  ]
}

test "Otto doesn't ask for the Orbowl that you've found since you asked him for one" {
  tab = meet("otto", 1, has_fence: false)
  offer(tab, ["Clampire"], ["Orbowl"])
  next_day(tab)
  buy_packets(tab, 3)
  for step in ["Rip one open", "Rip another (2 left)", "Rip another (1 left)", "Done"] {
    tab.click(step)
    wait(1s)
  }

  next_day(tab)
  expect proposed(tab)
    == ["Otto's offer: you give Donewt and Bumblebear for Orbowl.", "You already have Orbowl."]
}

test "a counteroffer doesn't ask for a creature that you asked for" {
  tab = meet("otto", 1, has_fence: false)
  offer(tab, ["Batellite"], ["Pearrot", "Snorkeel"])
  expect tab.texts(css("q")) == ["Argh, almost!"]
  expect tab.count(css(".proposal")) == 0 and tab.count(css(".psst")) == 0
}

test "a swap of four for four fits a phone, as a counteroffer and on the last day" {
  moves = three_packets + [offer_move(:priya, [1, 5, 9], [4, 20, 25, 26])]
  counter =
    term.replay(1, moves, has_fence: false).proposal(:priya) else panic("there's no counteroffer")
  tab = resume(1, moves + each([], [Move.accept(counter)] + every_bell), has_fence: false)
  tab.resize(360, 740)
  expect pictured(tab, ":is(.proposal, .swap-card)").map(side => side.size) == [4, 4]
  expect not tab.overflows_horizontally(css("html, .proposal, .swap-card"))
}

test "a counteroffer that you leave is followed by an offer" {
  tab = refused_by_dex("Mothmoose")
  expect proposed(tab) == ["Dex's counteroffer: you give Clampire and Wickwisp for Mothmoose."]
  next_day(tab)
  expect proposed(tab) == ["Dex's offer: you give Wickwisp and Batellite for Mothmoose."]
}
