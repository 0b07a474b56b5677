const start = MonotonicTime.distant_past() + 24h
const first_date = Moment.from_ms(1_800_000_000_000)

// Begins `time` after the start, with a pause on either side of reading the date.
fn glance(
  time: Duration,
  lead: Duration = 0s,
  lag: Duration = 0s,
  set_by: Duration = 0s,
) -> Glance {
  Glance {
    before: start + time,
    date: first_date + time + lead + set_by,
    after: start + time + lead + lag,
  }
}

test "pauses between the readings don't move the date against the steady clock" {
  var calendar = Calendar(glance(0s, lead: 3us))
  lead = each(0s, 1us, 2s)
  lag = each(0s, 1us, 2s)
  expect calendar.read(glance(1m, lead, lag)) == first_date + 1m + lead + lag + 3us
  expect calendar.read(glance(2m)) == first_date + 2m + 3us
}

test "a date that's set by over 10 ms is followed at once" {
  var calendar = Calendar(glance(0s))
  expect calendar.read(glance(1m, set_by: each(10ms, -10ms))) == first_date + 1m
  set_by = each(11ms, -11ms, 24h, -24h)
  expect calendar.read(glance(2m, set_by: set_by)) == first_date + 2m + set_by
  expect calendar.read(glance(3m, lag: 1us, set_by: set_by)) == first_date + 3m + 1us + set_by
}

test "a long pause in the first reading is put right by the next" {
  var calendar = Calendar(glance(0s, lead: 1s))
  expect calendar.read(glance(1m)) == first_date + 1m
}
