// Builds the two views that the advisor goes by: the present, and how things stood as last known.
part of airfield

// Each sensor is judged as of `now`, unless it's listed in `awaited` with the last time at which it
// was `ok`. The present lists none.
data Vantage {
  now: MonotonicTime,
  windy_now: List<Text>,  // the sensors that have wind as of `now`
  awaited: Map<Text, MonotonicTime> = Map(),
}

fn Vantage.time_of(self, sensor: Str) -> MonotonicTime { @awaited.get(sensor) else @now }

// Returns the present view, and the one as last known.
fn Airfield.views(self, now: MonotonicTime, windy_now: [Text]) -> (View, View) {
  proved require lists_windy(windy_now, self, now)
  claim shows(result.0, self, now, :present) and shows(result.1, self, now, :last_known)
  claim result.1.fills_in(result.0)

  unmeasured = @config.runways.map(runway => {
    if @orders.closed.has(runway.name) { Outlook.closed } else { Outlook.unknown }
  })

  present = @view(Vantage { now, windy_now }, known: unmeasured)
  awaited = @awaited_sensors(now)

  // Only an awaited sensor can make the views differ, so without one there's no more to measure.
  if awaited.is_empty() {
    proof views_agree(self, present, now)
    return (present, present)
  }

  (present, @view(Vantage { now, windy_now, awaited }, known: present.outlooks))
}

fn Airfield.awaited_sensors(self, now: MonotonicTime) -> Map<Text, MonotonicTime> {
  claim lists_awaited(result, self, now)

  var awaited = Map<Text, MonotonicTime>()
  for name, sensor in @sensors {
    if sensor.awaited_since(now, @config.seconds) is some(last_ok) { awaited[name] = last_ok }
  }

  awaited
}

// Measuring a runway reads all of its samples, so this only measures those that aren't yet `known`.
fn Airfield.view(self, vantage: Vantage, known: [Outlook]) -> View {
  proved require vantage.suits(self)
  proved require are_true_or_unknown(known, self, vantage.now)
  claim shows(result, self, vantage.now, vantage.basis())
  claim every position, outlook in known {
    outlook is :unknown or result.outlooks[position] == outlook
  }

  outlooks = List.filled_by(known.size, position => {
    if known[position] is not :unknown { return known[position] }
    runway = @config.runways[position]
    @outlook(runway, @evidence(runway, @runway_time(runway, vantage)))
  })

  View { outlooks, preference: @preference(vantage) }
}

// The time as of which a runway is judged, which is the last at which it had a working sensor.
fn Airfield.runway_time(self, runway: Runway, vantage: Vantage) -> MonotonicTime {
  proved require vantage.suits(self)
  claim result == as_of(self, runway, vantage.now, vantage.basis())

  if @has_working_sensor(runway, vantage.now) { return vantage.now }
  runway.sensors.filter_map(name => vantage.awaited.get(name)).max() else vantage.now
}

// Returns none unless there's a calm-wind runway, and its wind is light.
fn Airfield.preference(self, vantage: Vantage) -> Preference? {
  proved require vantage.suits(self)
  claim if result is some(calm) { 0 <= calm.runway < @config.runways.size }
  claim is_true_preference(result, self, vantage.now, vantage.basis())

  position = try @config.find_runway(try @config.calm_runway)
  runway = @config.runways[position]
  time = @runway_time(runway, vantage)
  if not @has_working_sensor(runway, time) { return none }
  samples = @pooled_samples(runway, time)
  is_light = @is_light(samples.map(sample => sample.wind))
  if not is_light or @has_doubtful_cups(runway, vantage) { return none }
  is_recent_light = @is_light(recent_winds(samples, @config.seconds.stale, time))
  Preference { runway: position, is_recent_light }
}

fn Airfield.is_light(self, winds: [Wind]) -> Bool {
  proved require not winds.is_empty()

  wind.mean_speed(winds) < @config.knots.light_wind
}

// Cups that are seized at 0 take a while to be found stuck, and until then they look like a calm.
fn Airfield.has_doubtful_cups(self, runway: Runway, vantage: Vantage) -> Bool {
  proved require vantage.suits(self)
  claim result == may_be_seized(self, runway, vantage.now, vantage.basis())

  at_zero = runway.sensors.filter(name => {
    @health(name, vantage.time_of(name)) is :ok and @sensors.get(name)?.latest.wind.speed == 0
  })

  if at_zero.is_empty() { return false }
  were_windy = vantage.awaited.keys().filter(name => @is_windy(name, vantage.time_of(name)))
  windy_sensors = vantage.windy_now + were_windy
  prove every name: Text {
    windy_sensors.has(name)
      == has_wind(self, name, sensor_as_of(self, name, vantage.now, vantage.basis()))
  }

  at_zero.any(name => is_windy_elsewhere(name, windy_sensors))
}

// Whether another sensor has wind, which rules out a dead calm at this one.
fn is_windy_elsewhere(name: Str, windy_sensors: [Text]) -> Bool {
  windy_sensors.any(other => other != name)
}
