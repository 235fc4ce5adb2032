// The clock that passes the game's days.
part of session

const days_per_second = 500.0

pub var is_running = false

pub fn run() {
  replan(false)
  @is_running = @game.can_pass_time() and @unread_letter is none
}

// The passing days are saved only here, so a reload in flight goes back to the last stop.
pub fn pause() {
  stop_clock()
  save()
}

fn stop_clock() { @is_running = false }

pub fn skip_ahead() {
  while @is_running { pass_days(365) }
}

task run_clock {
  run while @is_running

  var last_frame = await Window.next_frame(), days_owed = 0.0
  loop {
    now = await Window.next_frame()

    // A hidden tab gets no frames, so a long gap counts as a short one.
    days_owed += min(now - last_frame, 100.0) * days_per_second / 1000.0
    last_frame = now
    days = days_owed.floor().to_int_clamped(0, 365)
    days_owed -= F64(days)
    pass_days(days)
  }
}

// The clock stops when the ship or a letter arrives.
fn pass_days(days: Int) {
  for _ in 0..days {
    if not @is_running { return }
    port = @game.ship.port()
    pass_day()
    if @game.ship.port() != port or @unread_letter is not none or not @game.can_pass_time() {
      pause()
    }
  }
}
