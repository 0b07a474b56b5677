// Builds the views that the advisor goes by.
part of airfield

// A review goes by the present, but it also asks how things stood when each sensor that's awaited
// was last `ok`.
type Basis = present | last_known

fn Airfield.last_known(self, present: View, now: MonotonicTime) -> View {
  proved require shows(present, self, now, :present)
  claim shows(result, self, now, :last_known) and result.fills_in(present)

  if @sensors.all((_, sensor) => sensor.awaited_since(now, @config.seconds) is none) {
    prove every name: Text { sensor_as_of(self, name, now, :last_known) == now }
    prove every runway in @config.runways { as_of(self, runway, now, :last_known) == now }
    return present
  }

  outlooks = List.filled_by(@config.runways.size, position => {
    @last_known_outlook(@config.runways[position], present.outlooks[position], now)
  })

  @view(outlooks, now, :last_known)
}

fn Airfield.last_known_outlook(
  self,
  runway: Runway,
  present: Outlook,
  now: MonotonicTime,
) -> Outlook {
  claim present is :unknown or result == present
  claim if is_true(present, self, runway, now) {
    is_true(result, self, runway, as_of(self, runway, now, :last_known))
  }

  if present is not :unknown { return present }
  @outlook(runway, @evidence(runway, @runway_time(runway, now, :last_known)))
}

fn Airfield.view(self, take outlooks: List<Outlook>, now: MonotonicTime, basis: Basis) -> View {
  proved require are_true(outlooks, self, now, basis)
  claim shows(result, self, now, basis) and result.outlooks == old outlooks

  calm = @preferred(now, basis) else return View { outlooks, preference: none }
  runway = @config.runways[calm]
  is_recent_light = @has_light_recent_wind(runway, @runway_time(runway, now, basis))
  View { outlooks, preference: Preference { runway: calm, is_recent_light } }
}

// The time as of which a sensor is judged.
fn Airfield.sensor_time(self, name: Str, now: MonotonicTime, basis: Basis) -> MonotonicTime {
  claim result == sensor_as_of(self, name, now, basis)

  if basis is :present { return now }
  @sensors.get(name)?.awaited_since(now, @config.seconds) else now
}

// The time as of which a runway is judged.
fn Airfield.runway_time(self, runway: Runway, now: MonotonicTime, basis: Basis) -> MonotonicTime {
  claim result == as_of(self, runway, now, basis)

  if basis is :present { return now }
  working = runway.sensors.filter(name => @health(name, @sensor_time(name, now, basis)) is :ok)
  working.map(name => @sensor_time(name, now, basis)).max() else now
}

// The calm-wind runway, if the wind is light.
fn Airfield.preferred(self, now: MonotonicTime, basis: Basis) -> Int? {
  claim if result is some(position) { is_preferred(self, position, now, basis) }
  claim every position in 0..@config.runways.size {
    if is_preferred(self, position, now, basis) { result == position }
  }

  position = try @config.find_runway(try @config.calm_runway)
  runway = @config.runways[position]
  evidence = try @evidence(runway, @runway_time(runway, now, basis))
  is_light = evidence.summary.speed < @config.knots.light_wind
  if is_light and not @has_doubtful_cups(runway, now, basis) { position } else { none }
}

fn Airfield.has_light_recent_wind(self, runway: Runway, time: MonotonicTime) -> Bool {
  proved require is_observed(self, runway, time)
  claim result == is_recently_light(self, runway, time)

  recent = recent_winds(@pooled_samples(runway, time), @config.seconds.stale, time)
  wind.mean_speed(recent) < @config.knots.light_wind
}

// Cups that are seized at 0 take a while to be found stuck, and until then they look like a calm.
fn Airfield.has_doubtful_cups(self, runway: Runway, now: MonotonicTime, basis: Basis) -> Bool {
  claim result == may_be_seized(self, runway, now, basis)

  reads_zero = runway.sensors.any(name => {
    @health(name, @sensor_time(name, now, basis)) is :ok
      and @sensors.get(name)?.latest.wind.speed == 0
  })

  reads_zero and @sensors.any((name, _) => @is_windy(name, @sensor_time(name, now, basis)))
}

fn Airfield.outlooks(self, now: MonotonicTime) -> List<Outlook> {
  claim result.size == @config.runways.size
  claim are_true(result, self, now, :present)

  @config.runways.map(runway => {
    if @orders.closed.has(runway.name) { return Outlook.closed }
    @outlook(runway, @evidence(runway, now))
  })
}
