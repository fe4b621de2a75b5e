// Who finished which page on which day, and the points for that.
import ./calendar { Day }
import ./classmates { Collector, collector_count }
import ./stickers { Hand, Page, page_count }

pub type Scoreboard {
  finished_on: [[Day?; page_count]; collector_count] = [[none; page_count]; collector_count],
}

pub fn Scoreboard.new() -> Scoreboard { Scoreboard {} }

pub fn Scoreboard.day_finished(self, who: Collector, page: Page) -> Day? {
  @finished_on[who.seat()][page]
}

// Notes the pages that this hand has newly finished, and returns them.
pub fn Scoreboard.record(edit self, who: Collector, hand: Hand, day: Day) -> List<Page> {
  pages = stickers.all_pages.filter(it => hand.has_finished(it) and @day_finished(who, it) is none)
  for page in pages { @finished_on[who.seat()][page] = day }
  pages
}

pub fn Scoreboard.pages(self, who: Collector) -> Size {
  @finished_on[who.seat()].count(day => day is not none)
}

pub fn Scoreboard.points(self, who: Collector) -> Int {
  for_pages = @finished_on[who.seat()].sum(day => day.map(calendar.page_points) else 0)
  for_pages + if @pages(who) == page_count { calendar.full_album_points } else { 0 }
}

// Collectors with equal points share a place.
pub fn Scoreboard.place(self, who: Collector) -> Int {
  1 + classmates.collectors.count(other => @points(other) > @points(who))
}
