// Tells the date from the steady clock. The two clocks can't be read at the same instant, so if
// each sample were dated by a new reading of both, samples 100 ms apart could seem a little closer.
must not panic

// If the clocks are further out of step than this, the date has been set.
const max_drift = 10ms

// The steady clock stops while the machine sleeps, so a jump forward of over a second is taken for
// a sleep. One of exactly a second can measure a few microseconds more, and mustn't be.
const shortest_sleep = 1001ms

// The wall clock's date, which was read between two readings of the steady clock.
pub data Glance { before: MonotonicTime, date: Moment, after: MonotonicTime }

pub data Present {
  date: Moment,
  time: MonotonicTime,  // the steady clock's, plus all the sleeps so far
  sleep: Duration?,     // if one has just ended, the longest that it can have been
}

pub type Calendar { date: Moment, at: MonotonicTime, slept: Duration = 0s }

pub fn Calendar.new(glance: Glance) -> Calendar {
  Calendar { date: glance.date, at: glance.before }
}

// How far the date has certainly jumped ahead of the steady clock.
pub spec fn Calendar.lead_of(self, glance: Glance) -> Duration {
  glance.date - (@date + (max(glance.before, glance.after) - @at))
}

// Returns the present as of `glance.after`. The date keeps exact step with the steady clock until
// it's set, however long the process was held up between the readings.
pub fn Calendar.read(edit self, glance: Glance) -> Present {
  claim if (old self).lead_of(glance) >= 1001ms {
    result.sleep is some(sleep) and sleep >= (old self).lead_of(glance)
  }

  is_in_step = @date_at(glance.before) - max_drift <= glance.date
    and glance.date <= @date_at(glance.after) + max_drift
  jump = glance.date - @date_at(glance.before)
  has_slept = not is_in_step and jump >= shortest_sleep
  if has_slept { @slept += jump }
  if not is_in_step { self = Calendar { ..Calendar(glance), slept: @slept } }
  Present {
    date: @date_at(glance.after),
    time: glance.after + @slept,
    sleep: if has_slept { jump + max_drift } else { none },
  }
}

fn Calendar.date_at(self, time: MonotonicTime) -> Moment { @date + (time - @at) }
