// How the page writes money, days, lists and deals.
import ../art/catalog
import ../rules/calendar { Day }
import ../rules/classmates { Classmate }
import ../rules/haggling { Remark }
import ../rules/stickers { Bundle, Sticker }

pub fn money(pence: Int) -> Text {
  if pence < 100 { "{pence}p" } else { "£{pence / 100}.{(pence % 100).zero_pad(2)}" }
}

pub fn gain(pence: Int) -> Text {
  if pence == 0 { "even" } else if pence > 0 { "+{money(pence)}" } else { "−{money(-pence)}" }
}

// There are only six collectors, so this needn't know about 21st.
pub fn ordinal(place: Int) -> Text {
  match place {
    1 => "1st"
    2 => "2nd"
    3 => "3rd"
    else => "{place}th"
  }
}

pub fn date(day: Day) -> Text { "{calendar.weekday(day)}, week {calendar.week(day)}" }

pub fn listed(items: [Text]) -> Text {
  last = items.last() else return "nothing"
  if items.size == 1 { last } else { "{items[..items.size - 1].join(", ")} and {last}" }
}

pub fn names(classmates: [Classmate]) -> Text { listed(classmates.map(who => Text(who.label))) }

pub fn proposal_title(who: Classmate, remark: Remark) -> Text {
  "{who.label}'s {if remark is :refusal(_, _) { "counteroffer" } else { "offer" }}"
}

// No side of a swap has more than four things.
pub fn spelled(count: Int) -> Text {
  match count {
    1 => "one"
    2 => "two"
    3 => "three"
    4 => "four"
    else => "{count}"
  }
}

fn copies(sticker: Sticker, count: Int) -> Text {
  if count == 1 { catalog.name(sticker) } else { "{spelled(count)} {catalog.name(sticker)}" }
}

// Each creature is named once, where its first copy comes.
pub fn contents(bundle: Bundle) -> Text {
  var items = List<Text>()
  for sticker in Set.of(bundle.stickers) { items.push(copies(sticker, bundle.copies_of(sticker))) }
  if bundle.packets == 1 { items.push("a sealed packet") }
  if bundle.packets > 1 { items.push("{spelled(bundle.packets)} sealed packets") }
  listed(items)
}

expect contents(Bundle { stickers: [0, 1], packets: 2 })
  == "Clampire, Snorkeel and two sealed packets"

expect contents(Bundle { stickers: [8, 0, 8, 0] }) == "two Glowsnail and two Clampire"
expect contents(Bundle { stickers: [1, 1, 1], packets: 1 }) == "three Snorkeel and a sealed packet"

expect money(0) == "0p" and money(80) == "80p" and money(105) == "£1.05"
expect date(7) == "Tuesday, week 2"
