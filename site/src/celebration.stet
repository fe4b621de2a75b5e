// The notice that you've finished a page.
import widgets/toasts
import ./art/catalog
import ./rules/calendar
import ./rules/scoreboard { Scoreboard }
import ./rules/stickers { all_pages }

// Announces each page of yours that's on the scoreboard now, and wasn't on the earlier one.
pub fn announce_new_pages(now: Scoreboard, earlier: Scoreboard) {
  for page in all_pages {
    if earlier.day_finished(:you, page) is not none { continue }
    day = now.day_finished(:you, page) else continue
    points = calendar.page_points(day)
    toasts.show("You finished {catalog.page_title(page)}, for {points} points!", kind: :success)
  }
}
