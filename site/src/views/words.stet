// How the page writes money, days and lists.
import ../art/catalog
import ../rules/calendar { Day }
import ../rules/classmates { Classmate }
import ../rules/stickers { Bundle }

pub fn money(pence: Int) -> Text {
  if pence < 100 { "{pence}p" } else { "£{pence / 100}.{(pence % 100).zero_pad(2)}" }
}

pub fn gain(pence: Int) -> Text {
  if pence == 0 { "even" } else if pence > 0 { "+{money(pence)}" } else { "−{money(-pence)}" }
}

// There are only six collectors, so this needn't know about 21st.
pub fn ordinal(place: Int) -> Text {
  match place {
    1 => "1st"
    2 => "2nd"
    3 => "3rd"
    else => "{place}th"
  }
}

pub fn date(day: Day) -> Text { "{calendar.weekday(day)}, week {calendar.week(day)}" }

pub fn listed(items: [Text]) -> Text {
  last = items.last() else return "nothing"
  if items.size == 1 { last } else { "{items[..items.size - 1].join(", ")} and {last}" }
}

pub fn names(classmates: [Classmate]) -> Text { listed(classmates.map(who => Text(who.label))) }

pub fn contents(bundle: Bundle) -> Text {
  var items = bundle.stickers.map(it => Text(catalog.name(it)))
  if bundle.packets == 1 { items.push("a sealed packet") }
  if bundle.packets > 1 { items.push("{bundle.packets} sealed packets") }
  listed(items)
}

expect contents(Bundle { stickers: [0, 1], packets: 2 })
  == "Clampire, Snorkeel and 2 sealed packets"

expect money(0) == "0p" and money(80) == "80p" and money(105) == "£1.05"
expect date(7) == "Tuesday, week 2"
