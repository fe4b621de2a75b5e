import random
import test_tabs { BrowserTab, css, open_tab }
import ../helpers {
  album, buy_button, buy_packets, hint, meet, next_day, offer, offer_button, proposed, resume,
  saved_moves, talk_to,
}
import ../rules/players { moves_of, three_packets }
import ../rules/stickers { Bundle }

with test_tabs

// In term 1, you have spares of Clampire, Snorkeel, Wickwisp and Batellite. Dex has spares of
// Snorkeel, Glowsnail, Mothmoose, Tickatoo, Bananaconda and Drizzlamb.
test "the piles show who needs what, and which are spares" {
  tab = meet("dex", 1, has_fence: false)
  expect tab.texts(css(".pile-give .need .sticker"))
    == ["Wickwisp", "Batellite", "Quadropus", "Acornet", "Bumblebear"]
  expect tab.texts(css(".pile-give .need .where"))
    == ["1 spare", "1 spare", "0 spares", "0 spares", "0 spares"]
  expect tab.texts(css(".pile-give .got .where")) == ["2 spares", "1 spare"]
  expect tab.texts(css(".pile-get .need .sticker"))
    == ["Mothmoose", "Tickatoo", "Drizzlamb", "Crabbit", "Comeow", "Snoozanova"]
  expect tab.count(css(".pile-get .spare")) == 3
  expect tab.count(css(".pile-give .got .tile")) == 2
    and tab.count(css(".pile-get .got .tile")) == 3
}

test "an accepted offer moves the stickers, takes five minutes and clears the mat" {
  tab = meet("dex", 1, has_fence: false)
  offer(tab, ["Wickwisp"], ["Mothmoose"])
  expect tab.texts(css("q")) == ["Deal. No swapsies back."]
  expect album(tab).has("Mothmoose") and album(tab).has("Wickwisp") and tab.is_visible("11 of 30")
  expect tab.texts(css(".spare-count")) == ["+2", "+1", "+1"]
  expect tab.is_visible("10 minutes of recess")
  expect hint(tab) == "Pick something from each side." and tab.is_disabled(offer_button)
}

test "a refused offer stays on the mat until the time runs out" {
  tab = meet("dex", 1, has_fence: false)
  offer(tab, ["Clampire"], ["Comeow"])
  expect tab.texts(css("q")) == ["You'll have to do better than that."]
  expect hint(tab) == "You give Clampire for Comeow." and tab.is_visible("10 of 30")
  offer(tab, [], [])
  expect tab.texts(css("q")) == ["Ha! Not in a million years."]
  offer(tab, [], [])
  expect hint(tab) == "There's no time for another offer today." and tab.is_disabled(offer_button)
  next_day(tab)
  expect hint(tab) == "Shake on it, or make your own offer."
  expect tab.texts(css(".pile h3")) == ["You give 0 of 4", "You get 0 of 4"]
}

test "half an offer can't be made, and isn't carried to the next classmate" {
  tab = meet("dex", 1, has_fence: false)
  tab.click("Give Clampire")
  expect hint(tab) == "Now pick what you want for Clampire." and tab.is_disabled(offer_button)
  talk_to(tab, "otto")
  expect hint(tab) == "Pick something from each side."
}

test "a side holds four things, and no sticker is on both sides" {
  tab = meet("dex", 1, has_fence: false)
  for name in ["Clampire", "Snorkeel", "Wickwisp", "Batellite"] { tab.click("Give {name}") }
  expect tab.is_disabled("Give Acornet")
  tab.click("Ask for Snorkeel")
  expect hint(tab) == "You give Clampire, Wickwisp and Batellite for Snorkeel."
  expect not tab.is_disabled("Give Acornet")
}

test "Otto gives two stickers for a sealed packet" {
  tab = resume(1, [], has_fence: false)
  talk_to(tab, "otto")
  offer(tab, ["sealed packet 1"], ["Bookwyrm", "Snoozanova"])
  expect album(tab) == ["Bookwyrm", "Snoozanova"] and tab.is_visible("2 sealed packets")
}

test "a packet that's been ripped open leaves the offer" {
  tab = resume(1, [:open_packet, :open_packet], has_fence: false)
  tab.click("Give sealed packet 1")
  tab.click("Ask for Crabbit")
  expect hint(tab) == "You give a sealed packet for Crabbit."
  tab.click("Rip one open")
  tab.click("Done")
  expect hint(tab) == "Now pick what you'd give for Crabbit."
    and tab.texts(offer_button) == ["Ask their price 5 min"]
  tab.click(buy_button)
  expect hint(tab) == "Now pick what you'd give for Crabbit."
}

// Your spares of this creature and the copies that are picked, as its tile shows them.
fn counts(tab: BrowserTab, name: Str) -> List<Text> {
  tab.texts(css(`.pick:has([aria-label="Give ` + name + `"]) :is(.where, output)`))
}

fn stuck(tab: BrowserTab, name: Str) -> List<Text> { tab.texts(css(".stuck", showing: name)) }

test "two of one spare can be swapped, and that's saved" {
  tab = meet("dex", 4, has_fence: false)
  expect stuck(tab, "Bubblub") == ["Bubblub +2"]
  for target in ["Give Bubblub", "Add one Bubblub"] { tab.click(target) }
  offer(tab, [], ["Snorkeel"])
  for _ in 0..2 {
    expect stuck(tab, "Bubblub") == ["Bubblub"] and stuck(tab, "Snorkeel") == ["Snorkeel"]
    expect tab.is_visible("10 minutes of recess")
    tab.reload()
  }
}

test "only spares can be picked for someone who has got the creature" {
  tab = meet("otto", 3, has_fence: false)
  expect counts(tab, "Pearrot") == ["3 spares", "0"]
  for _ in 0..3 { tab.click("Add one Pearrot") }
  expect tab.is_disabled("Add one Pearrot") and not tab.is_disabled("Add one Quadropus")
  tab.press_in("Add one Pearrot", "enter")
  expect counts(tab, "Pearrot") == ["3 spares", "3"] and tab.is_visible("You give 3 of 4")
  expect tab.count(css(".peel-warning")) == 0
}

test "the album's copy can be picked too for someone who lacks it, with a warning" {
  tab = meet("priya", 3, has_fence: false)
  for _ in 0..4 { tab.click("Add one Pearrot") }
  expect counts(tab, "Pearrot") == ["3 spares", "4"] and tab.is_visible("You give 4 of 4")
  expect tab.is_visible("This peels Pearrot out of your album.")
  tab.click("Take back one Pearrot")
  expect counts(tab, "Pearrot") == ["3 spares", "3"] and tab.count(css(".peel-warning")) == 0
  offer(tab, [], ["Clampire"])
  expect stuck(tab, "Pearrot") == ["Pearrot"] and album(tab).has("Clampire")
}

test "copies are counted in words, and the small tiles on both sides show their names" {
  tab = meet("priya", 3, has_fence: false)
  for _ in 0..4 { tab.click("Add one Pearrot") }
  tab.click("Ask for Clampire")
  expect hint(tab) == "You give four Pearrot for Clampire."
  expect tab.texts(css(".pile-get .got .tile")).has("Snorkeel")
  talk_to(tab, "otto")
  expect tab.texts(css(".pile-give .got .tile")) == ["Quadropus", "Pearrot"]
}

test "even the longest name fits its small tile" {
  tab = meet("dex", 1, has_fence: false)
  tab.resize(each(360, 1280), 740)
  expect tab.texts(css(".tile-name")).has("Bananaconda")
  expect not tab.overflows_horizontally(css(".got .tile"))
}

test "a finished page keeps its copy, even from someone who lacks it" {
  // Lunchbox is finished, and you have three Pengwich.
  tab = resume(2, moves_of(:swapper, 2, has_fence: false)[..13], has_fence: false)
  talk_to(tab, "dex")
  expect tab.texts(css(".pile-give .need .sticker")).has("Pengwich")
  for _ in 0..2 { tab.click("Add one Pengwich") }
  expect counts(tab, "Pengwich") == ["2 spares", "2"] and tab.is_disabled("Add one Pengwich")
}

test "a counteroffer for two of one creature can be met on the mat, for free" {
  tab = meet("wren", 34, has_fence: false)
  offer(tab, ["Glowsnail"], ["Bumblebear"])
  expect proposed(tab) == ["Wren's counteroffer: you give two Glowsnail for Bumblebear."]
  tab.click("Add one Glowsnail")
  expect tab.texts(offer_button) == ["Offer free"]
  tab.click(offer_button)
  expect album(tab).has("Bumblebear") and stuck(tab, "Glowsnail") == ["Glowsnail"]
  expect tab.is_visible("10 minutes of recess")
}

test "the keyboard adds and takes back copies, and keeps its place at either limit" {
  tab = meet("otto", 3, has_fence: false)
  tab.press_in("Give Pearrot", "enter")
  for key in ["tab", "tab", "enter", "space", "enter"] { tab.press(key) }
  expect counts(tab, "Pearrot")[1] == "3" and tab.is_focused("Add one Pearrot")
  tab.press("shift+tab")
  for left in ["2", "1", "0", "0"] {
    tab.press("enter")
    expect counts(tab, "Pearrot")[1] == left and tab.is_focused("Take back one Pearrot")
  }
}

test "a finger adds and takes back copies on a phone" {
  tab = meet(each("otto", "priya"), 3, has_fence: false)
  tab.resize(360, 740)
  tab.scroll_by(css("html"), 0, 300)  // Otto's small tiles start out behind the Offer bar.
  for target in ["Give Pearrot", "Add one Pearrot", "Add one Pearrot", "Take back one Pearrot"] {
    tab.tap(target)
  }

  expect counts(tab, "Pearrot") == ["3 spares", "2"]
  expect tab.bounding_boxes(css(".copies button")).all(it => it.width >= 24 and it.height >= 24)
}

test "copies that another tab swaps away leave the mat" {
  tab = meet("otto", 3, has_fence: false)
  for _ in 0..3 { tab.click("Add one Pearrot") }
  other = open_tab("/")
  for _ in 0..2 { other.click("Add one Pearrot") }
  offer(other, [], ["Clampire"])
  expect counts(tab, "Pearrot") == ["1 spare", "1"] and tab.is_visible("You give 1 of 4")
  tab.click("Take back one Pearrot")
  expect tab.is_visible("You give 0 of 4")
}

// With Otto in term 3, you may give three Pearrot, one Quadropus, which he can also spare, and the
// Crabbit in your album. You've bought a sealed packet.
table Creature | label: Str  | number: Sticker | most: Int {
  pearrot      | "Pearrot"   | 21              | 3
  quadropus    | "Quadropus" | 5               | 1
  crabbit      | "Crabbit"   | 4               | 1
}

type Press = add(Creature) | take_back(Creature) | tile(Creature) | packet | ask_for_quadropus

// Adding comes up most, so that the limits are often met.
const every_press: List<Press> = [Press.packet, :packet, :ask_for_quadropus]
  + List.filled(5, Press.add(:pearrot))
  + Creature.all.flat_map(it => [Press.add(it), :add(it), :take_back(it), :tile(it)])

test "whatever is pressed, the mat keeps to its limits, and makes the offer that it shows" {
  set_time_limit(120s)
  var rng = random.new(each(1..=6))
  tab = resume(3, three_packets + [:buy_packet], has_fence: false)
  talk_to(tab, "otto")
  tab.click("Ask for Clampire")
  var picked = [0, 0, 0], packets = 0, is_asking = false
  for _ in 0..40 {
    has_room = picked.sum() + packets < 4
    match every_press[rng.below(every_press.size)] {
      :add(it) => {
        tab.press_in("Add one {it.label}", "enter")
        if has_room and picked[Int(it)] < it.most { picked[Int(it)] += 1 }
      }
      :take_back(it) => {
        tab.press_in("Take back one {it.label}", "enter")
        if picked[Int(it)] > 0 { picked[Int(it)] -= 1 }
      }
      :tile(it) if has_room or picked[Int(it)] > 0 => {
        tab.click("Give {it.label}")
        picked[Int(it)] = if picked[Int(it)] == 0 { 1 } else { 0 }
      }
      :tile(it) => expect tab.is_disabled("Give {it.label}")
      :packet if has_room or packets > 0 => {
        tab.click("Give sealed packet 1")
        packets = 1 - packets
      }
      :packet => expect tab.is_disabled("Give sealed packet 1")
      :ask_for_quadropus => {
        tab.click("Ask for Quadropus")
        is_asking = not is_asking
        if is_asking { picked[Int(Creature.quadropus)] = 0 }
      }
    }

    if picked[Int(Creature.quadropus)] > 0 { is_asking = false }
    expect Creature.all.map(it => counts(tab, it.label)[1]) == picked.map(it => "{it}")
    expect tab.texts(css(".pile h3"))
      == ["You give {picked.sum() + packets} of 4", "You get {if is_asking { 2 } else { 1 }} of 4"]
  }

  tab.click(offer_button)
  [_, _, _, _, :offer(made)] = saved_moves(tab) else panic("no offer was saved")
  expect Creature.all.map(it => Int(made.gives.copies_of(it.number))) == picked
  expect made.gives.size() == picked.sum() + packets and made.gives.packets == packets
  expect made.gets == Bundle { stickers: if is_asking { [0, 5] } else { [0] } }
}

test "packets are counted in words in a deal, and in figures in your bag" {
  tab = resume(1, [], has_fence: false)
  for target in ["Give sealed packet 1", "Give sealed packet 2", "Ask for Crabbit"] {
    tab.click(target)
  }

  expect hint(tab) == "You give two sealed packets for Crabbit."
  expect tab.is_visible("3 sealed packets")
}

test "the mat shows four sealed packets at most, and all four can be picked" {
  tab = resume(132, [])
  buy_packets(tab, 2)
  expect tab.texts(css(".bag p")) == ["5 sealed packets"]
  expect tab.count(css(".tile.sealed")) == 4
  for packet in 1..=4 { tab.click("Give sealed packet {packet}") }
  expect hint(tab) == "Now pick what you want for four sealed packets."
}
