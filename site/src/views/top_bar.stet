// The date, your points, and the way out.
import ../game
import ../rules/calendar { Day, term_days }
import ./help { HelpButton }
import ./questions
import ./words

pub view TopBar() {
  <header class="top-bar">
    <h1>"The Last Sticker"</h1>
    <div class="when">
      <p class="date" role="status">{words.date(game.term.day)}</p>
      <div class="days" role="img" aria-label="Day {game.term.day} of {term_days}">
        for day in 1..=term_days {
          <span class.past={day < game.term.day} class.today={day == game.term.day}>
            {calendar.weekday(Day(day)).first_bytes(1)}
          </span>
        }
      </div>
    </div>
    <p class="points">"★ {game.term.scoreboard.points(:you)} points"</p>
    <nav>
      <HelpButton/>
      if not game.term.is_over {
        <button class="ghost" on.click={questions.give_up()}>"New term"</button>
      }
    </nav>
  </header>
}
