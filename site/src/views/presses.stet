// Tells a press from the second half of a double click or tap.

const double_press_time = 500ms

// Each button that makes a move has its own, so that it doesn't hold up any other. Only "Skip to
// the last day" does without. Its first press ends the term, so a second has nothing left to spend.
pub helper press_guard() {
  action pause() {
    skip if running

    await sleep(double_press_time)
  }

  // Call this once for each press. It's false if the last press that counted was a moment ago.
  pub fn counts() -> Bool {
    if pause.running { return false }
    pause()
    true
  }
}
