// The warnings that an offer would be ended are tested with lapses, in lapses.tests.
import test_tabs { css }
import ../helpers {
  album, ask_price, buy_packets, first_monday, meet, next_day, offer, offer_button, pictured,
  proposed, refused_by_dex, resume, talk_to, withdrawal,
}
import ../rules/classmates { Classmate }
import ../rules/players { moves_of }

with test_tabs

test "the mat warns that a different offer will withdraw Otto's counteroffer" {
  tab = meet("otto", 1, has_fence: false)
  for target in ["Give Clampire", "Ask for Orbowl"] { tab.click(target) }
  expect withdrawal(tab).is_empty()
  offer(tab, [], [])
  expect withdrawal(tab) == ["Offering this will withdraw Otto's counteroffer."]

  // Giving what he asked for takes him up on it, and so does giving more.
  for target in ["Give Batellite", "Add one Clampire"] {
    tab.click(target)
    expect withdrawal(tab).is_empty() and tab.texts(offer_button) == ["Offer free"]
  }

  tab.click("Ask for Pearrot")
  expect withdrawal(tab) == ["Offering this will withdraw Otto's counteroffer."]
}

test "the warning is only of an offer that can be made, to whoever has one standing" {
  tab = refused_by_dex("Comeow")
  next_day(tab)
  tab.click("Give Quadropus")
  expect withdrawal(tab).is_empty()
  tab.click("Ask for Drizzlamb")
  expect withdrawal(tab) == ["Offering this will withdraw Dex's offer."]

  talk_to(tab, "otto")
  for target in ["Give Clampire", "Ask for Orbowl"] { tab.click(target) }
  expect withdrawal(tab).is_empty() and not tab.is_disabled(offer_button)

  talk_to(tab, "dex")
  for target in ["Give Quadropus", "Ask for Drizzlamb"] { tab.click(target) }
  buy_packets(tab, 3)
  expect withdrawal(tab).is_empty() and tab.has_text(css(".proposal"), "Dex's offer")
}

test "asking again withdraws their offer, and the mat warns of that" {
  tab = first_monday(132)
  ask_price(tab, "priya", ["Fluffalo"])
  expect proposed(tab) == ["Priya's offer: you give Quadropus for Fluffalo."]
  for name in ["Fluffalo", "Bumblebear"] { tab.click("Ask for {name}") }
  expect withdrawal(tab) == ["Asking will withdraw Priya's offer."]
  ask_price(tab, "priya", [])
  expect proposed(tab) == ["Priya's offer: you give Quadropus and Bubblub for Bumblebear."]
  tab.click("Give Pearrot")
  expect tab.texts(offer_button) == ["Offer 5 min"]
}

test "you're warned before you peel a sticker out of your album" {
  tab = meet("dex", 1, has_fence: false)
  tab.click("Give Wickwisp")
  expect tab.count(css(".peel-warning")) == 0
  tab.click("Give Acornet")
  expect tab.is_visible("This peels Acornet out of your album.")
  offer(tab, [], ["Mothmoose"])
  expect not album(tab).has("Acornet") and album(tab).has("Mothmoose")
}

test "a counteroffer warns you if the spare that it asks for has since gone" {
  tab = refused_by_dex("Mothmoose")
  talk_to(tab, "priya")
  offer(tab, ["Wickwisp"], ["Drizzlamb"])
  talk_to(tab, "dex")
  expect tab.texts(css(".proposal .peel-warning")) == ["This peels Wickwisp out of your album."]
}

test "Priya stops saying that you need Fluffalo once she's seen you get it, and her offer warns" {
  tab = first_monday(132)
  ask_price(tab, "mabel", ["Fluffalo"])
  next_day(tab)
  talk_to(tab, "priya")
  terms = "Priya's offer: you give Quadropus, Bubblub and Snorkeel for Fluffalo."
  expect tab.texts(css("q")) == ["My notes say that you need Fluffalo."]
    and proposed(tab) == [terms]
  talk_to(tab, "mabel")
  tab.click("Shake on it")
  talk_to(tab, "priya")
  expect tab.texts(css("q")) == ["I've been keeping a tally. What are you offering?"]
  expect proposed(tab) == [terms, "You already have Fluffalo."]
}

test "a price for a sticker that you have says so, and so does a fooled classmate's offer" {
  tab = first_monday(132)
  next_day(tab)
  ask_price(tab, "priya", ["Moonmoo"])
  expect proposed(tab)
    == ["Priya's offer: you give Quadropus for Moonmoo.", "You already have Moonmoo."]
  next_day(tab)
  expect tab.texts(css("q")) == ["My notes say that you need Moonmoo."]
  expect proposed(tab)[1..] == ["You already have Moonmoo."]
}

test "every offer names just those of its creatures that are in your album" {
  // Wren and Otto want little, so they name a price for most things.
  who = each(Classmate.wren, Classmate.otto)
  var warned = 0
  for number in 1..=12 {
    wanted = number % 4 + 1
    moves = moves_of(:ripper, number, has_fence: false)[..10]
    theirs = term.replay(number, moves, has_fence: false).playground.hand(:classmate(who))
    loose = stickers.all_stickers.filter(it => theirs.loose_copies(it) > 0)
    gets = Bundle { stickers: loose.sorted_by(it => -theirs.copies[it])[..wanted] }
    tab = resume(number, moves + [Move.ask_price(who, gets)], has_fence: false)
    talk_to(tab, who.name)
    if tab.count(css(".proposal")) == 0 { continue }
    stuck = album(tab)
    had = pictured(tab, ".proposal")[1].filter(name => stuck.has(name))
    expect proposed(tab)[1..]
      == if had.is_empty() { [] } else { ["You already have {words.listed(had)}."] }
    warned += had.size
    tab.close()
  }

  expect warned > 5
}
