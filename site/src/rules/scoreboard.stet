// Who finished which page on which day, and the points for that.
import ./calendar { Day }
import ./classmates { Collector, collector_count }
import ./stickers { Hand, Page, all_pages, page_count }

pub type Scoreboard {
  finished_on: [[Day?; page_count]; collector_count] = [[none; page_count]; collector_count],
}

pub fn Scoreboard.new() -> Scoreboard { Scoreboard {} }

pub fn Scoreboard.day_finished(self, who: Collector, page: Page) -> Day? {
  @finished_on[who.seat()][page]
}

// Notes the pages that this hand has newly finished, and returns them.
pub fn Scoreboard.record(edit self, who: Collector, hand: Hand, day: Day) -> List<Page> {
  claim every page: Page {
    result.has(page) == (hand.has_finished(page) and (old self).day_finished(who, page) is none)
  }

  claim every anyone: Collector {
    every page: Page {
      is_new = anyone == who and result.has(page)
      @day_finished(anyone, page)
        == if is_new { some(day) } else { (old self).day_finished(anyone, page) }
    }
  }

  pages = all_pages.filter(it => hand.has_finished(it) and @day_finished(who, it) is none)
  for page in pages { @finished_on[who.seat()][page] = day }
  pages
}

pub fn Scoreboard.pages(self, who: Collector) -> Size {
  claim result == all_pages.count(page => @day_finished(who, page) is not none)

  @finished_on[who.seat()].count(day => day is not none)
}

pub fn Scoreboard.points(self, who: Collector) -> Int {
  // The figures are README.md's, and not the constants that the code uses.
  spec days = all_pages.map(page => @day_finished(who, page))
  claim result
    == days.sum(it => if it is some(day) { 100 + 5 * (15 - day) } else { 0 })
      + if days.all(it => it is not none) { 200 } else { 0 }

  for_pages = @finished_on[who.seat()].sum(day => day.map(calendar.page_points) else 0)
  for_pages + if @pages(who) == page_count { calendar.full_album_points } else { 0 }
}

// Collectors with equal points share a place.
pub fn Scoreboard.place(self, who: Collector) -> Int {
  1 + classmates.collectors.count(other => @points(other) > @points(who))
}

pub proof fn more_points_come_first(board: Scoreboard, a: Collector, b: Collector) {
  claim (board.place(a) < board.place(b)) == (board.points(a) > board.points(b))
}

// All that `earlier` had still stands, and any page that's been added is dated within these days.
pub spec fn Scoreboard.adds_to(self, earlier: Scoreboard, first: Day, last: Day) -> Bool {
  every who: Collector {
    every page: Page {
      (was, now) = (earlier.day_finished(who, page), @day_finished(who, page))
      now == was or (was is none and now is some(day) and first <= day <= last)
    }
  }
}
