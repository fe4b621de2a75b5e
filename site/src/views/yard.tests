import test_tabs { BrowserTab, css }
import ../helpers { first_monday, next_day, offer, offer_move, resume, talk_to }
import ../rules/classmates { Classmate }
import ../rules/players { moves_of, three_packets }
import ../rules/term

with test_tabs

test "each classmate has their own greeting and habits" {
  tab = resume(1, [], has_fence: false)
  expect tab.texts(css(".kid strong")) == ["Priya", "Dex", "Mabel", "Otto", "Wren"]
  talk_to(tab, "otto")
  expect tab.texts(css("q")) == ["Got any that aren't opened yet?"]
  expect tab.is_visible("Will pay well for a sealed packet. Loves the Rock Pool page.")
  expect tab.count(css(".thought")) == 0
}

fn thoughts(tab: BrowserTab) -> List<Text> {
  Classmate.all.filter_map(who => {
    thought = css(".kid-{who.name} .thought")
    if tab.count(thought) == 0 { none } else { tab.attribute(thought, "aria-label") }
  })
}

// Clampire, which Dex has, for the Comeow in his album.
const ask_for_comeow = offer_move(:dex, [0], [26])

test "one refusal makes Dex suspect, two make him sure, and then Mabel hears" {
  once = resume(1, three_packets + [ask_for_comeow], has_fence: false)
  expect thoughts(once) == ["Dex suspects you need Comeow"]
  once.close()

  tab = resume(1, three_packets + [ask_for_comeow, ask_for_comeow], has_fence: false)
  expect thoughts(tab) == ["Dex is sure you need Comeow"]
  next_day(tab)
  expect thoughts(tab) == ["Dex is sure you need Comeow", "Mabel suspects you need Comeow"]
  talk_to(tab, "mabel")
  expect tab.texts(css("q")) == ["Everybody knows you're after Comeow!"]
}

test "each classmate's tag has their own points" {
  moves = moves_of(:swapper, 2, has_fence: false)[..52]
  board = term.replay(2, moves, has_fence: false).scoreboard
  points = Classmate.all.map(who => board.points(:classmate(who)))
  expect not points.has(board.points(:you))
  expect resume(2, moves, has_fence: false).texts(css(".name-tag small"))
    == points.map(it => "★ {it}")
}

fn faces(tab: BrowserTab) -> List<Text> {
  Classmate.all.filter_map(who => tab.attribute(css(".kid-{who.name} .portrait svg"), "data-mood"))
}

test "Priya looks doubtful at a near miss, and pleased once you shake on her counteroffer" {
  tab = first_monday(132)
  expect faces(tab)[0] == "calm"
  offer(tab, ["Clampire"], ["Fluffalo"])
  expect tab.texts(css("q")) == ["Close, but I've done the sums."] and faces(tab)[0] == "doubtful"
  tab.click("Shake on it")
  expect faces(tab)[0] == "pleased"
}

test "Priya scorns a hopeless offer, and the next day she and Dex look sly" {
  tab = first_monday(132)
  offer(tab, ["Clampire"], ["Comeow"])
  expect tab.texts(css("q")) == ["That's not even nearly fair."] and faces(tab)[0] == "scornful"
  next_day(tab)
  expect faces(tab) == ["sly", "sly", "calm", "calm", "calm"]
}
