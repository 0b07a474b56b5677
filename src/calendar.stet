// Tells the date from the steady clock. The two clocks can't be read at the same instant, so if
// each sample were dated by a new reading of both, samples 100 ms apart could seem a little closer.
must not panic

// If the clocks are further out of step than this, the date has been set.
const max_drift = 10ms

// The wall clock's date, which was read between two readings of the steady clock.
pub data Glance { before: MonotonicTime, date: Moment, after: MonotonicTime }

pub type Calendar { date: Moment, at: MonotonicTime }

pub fn Calendar.new(glance: Glance) -> Calendar {
  Calendar { date: glance.date, at: glance.before }
}

// Returns the date at `glance.after`. It keeps exact step with the steady clock until the date is
// set, however long the process was held up between the readings.
pub fn Calendar.read(edit self, glance: Glance) -> Moment {
  is_in_step = @date_at(glance.before) - max_drift <= glance.date
    and glance.date <= @date_at(glance.after) + max_drift
  if not is_in_step { self = Calendar(glance) }
  @date_at(glance.after)
}

fn Calendar.date_at(self, time: MonotonicTime) -> Moment { @date + (time - @at) }
