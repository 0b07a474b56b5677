const start = MonotonicTime.distant_past() + 24h
const first_date = Moment.from_ms(1_800_000_000_000)

// Begins `time` after the start, with a pause on either side of reading the date.
fn glance(
  time: Duration,
  lead: Duration = 0s,
  lag: Duration = 0s,
  set_by: Duration = 0s,
) -> Glance {
  Glance {
    before: start + time,
    date: first_date + time + lead + set_by,
    after: start + time + lead + lag,
  }
}

test "pauses between the readings don't move the date against the steady clock" {
  var calendar = Calendar(glance(0s, lead: 3us))
  lead = each(0s, 1us, 2s)
  lag = each(0s, 1us, 2s)
  expect calendar.read(glance(1m, lead, lag)).date == first_date + 1m + lead + lag + 3us
  expect calendar.read(glance(2m)).date == first_date + 2m + 3us
}

test "a date that's set by over 10 ms is followed at once" {
  var calendar = Calendar(glance(0s))
  expect calendar.read(glance(1m, set_by: each(10ms, -10ms))).date == first_date + 1m
  set_by = each(11ms, -11ms, 24h, -24h)
  expect calendar.read(glance(2m, set_by: set_by)).date == first_date + 2m + set_by
  expect calendar.read(glance(3m, lag: 1us, set_by: set_by)).date == first_date + 3m + 1us + set_by
}

test "a long pause in the first reading is put right by the next" {
  var calendar = Calendar(glance(0s, lead: 1s))
  expect calendar.read(glance(1m)).date == first_date + 1m
}

test "a pause between the readings isn't a sleep" {
  var calendar = Calendar(glance(0s, lead: each(0s, 2s)))
  paused = glance(1m, lead: each(0s, 2s), lag: each(0s, 2s))
  now = calendar.read(paused)
  expect now.sleep is none and now.time == paused.after
}

test "a jump of over a second is a sleep, which is told once and counted for good" {
  var calendar = Calendar(glance(0s))
  expect calendar.read(glance(1m, set_by: 1s)).sleep is none
  woken = calendar.read(glance(2m, set_by: 2001ms))
  expect woken.sleep == 1001ms + max_drift and woken.time == start + 2m + 1001ms
  later = calendar.read(glance(3m, set_by: each(2001ms, -1h)))
  expect later.sleep is none and later.time == start + 3m + 1001ms
}
