import test_tabs { css }
import ../helpers { buy_button, buy_packets, next_day, resume }
import ../rules/term { Move }

with test_tabs

test "a packet costs 40p and five minutes, and arrives sealed" {
  tab = resume(1, [], has_fence: false)
  expect tab.texts(css(".errand p"))
    == ["3 sealed packets", "£1.20 to spend", "15 minutes of recess"]
  buy_packets(tab, 1)
  expect tab.texts(css(".errand p")) == ["4 sealed packets", "80p to spend", "10 minutes of recess"]
  expect tab.attribute(css(".time-left"), "stroke-dasharray") == "2 3"
  buy_packets(tab, 2)
  expect tab.texts(css(".errand p")) == ["6 sealed packets", "0p to spend", "Recess is over"]
  expect tab.is_disabled(buy_button) and not tab.is_disabled("Rip one open")
}

test "the shop is shut to you until Monday's pocket money" {
  tab = resume(1, [:buy_packet, :buy_packet, :buy_packet], has_fence: false)
  for _ in 0..4 { next_day(tab) }
  expect tab.is_visible("Friday, week 1") and tab.is_disabled(buy_button)
  expect tab.count(css(".days .past")) == 4
  next_day(tab)
  expect tab.is_visible("Monday, week 2") and tab.is_visible("£1.20 to spend")
}

test "two tabs play the same term, and can't spend the same money" {
  first = resume(1, [:buy_packet, :buy_packet, :ring_bell], has_fence: false)
  second = test_tabs.open_tab("/")
  first.click(buy_button)
  expect second.is_visible("0p to spend") and second.is_disabled(buy_button)
}

test "the three tiles have equal margins to left and right, and hold what's in them" {
  tab = resume(1, List.filled(each(0, 14), Move.ring_bell), has_fence: false)
  for width in [360, 390, 640, 641, 673, 768, 993, 1073, 1280] {
    tab.resize(width, 740)
    [first, _, last] = tab.bounding_boxes(css(".errand")) else panic("there aren't three tiles")
    yard = tab.bounding_box(css(".yard"))
    expect first.x == yard.x and (last.x + last.width - yard.x - yard.width).abs() < 0.5
    if width <= 640 {
      expect first.x == 8.0 and (F64(width) - last.x - last.width - 8.0).abs() < 0.5
    }

    expect not tab.overflows_horizontally(css("html, .errand, .errand button"))
  }
}
