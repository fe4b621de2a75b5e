// How the page writes money, days and lists.
import ../rules/calendar { Day }

pub fn money(pence: Int) -> Text {
  if pence < 100 { "{pence}p" } else { "£{pence / 100}.{(pence % 100).zero_pad(2)}" }
}

pub fn date(day: Day) -> Text { "{calendar.weekday(day)}, week {calendar.week(day)}" }

expect money(0) == "0p" and money(80) == "80p" and money(105) == "£1.05"
expect date(7) == "Tuesday, week 2"
