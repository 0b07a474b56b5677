import json
import ./config { Timing }
import ./orders { Verb }
import ./wind { Speed }

// One strip, with a sensor at each end and one that both directions share.
const layout = """
  \{ "runways": [
    \{ "name": "09", "heading": 90, "sensors": ["west", "middle"] },
    \{ "name": "27", "heading": 270, "sensors": ["east", "middle"] }
  ], "knots": \{ "max_crosswind": 15, "max_tailwind": 5, "wet_crosswind": 10, "wet_tailwind": 2 } }
  """

// An airfield and its clock.
type Trial { airfield: Airfield, second: Int = 0 }

fn Trial.new(seconds: Timing = Timing {}, calm_runway: Name? = none) -> Trial {
  config = Config { ..json.decode<Config>(layout), seconds, calm_runway }
  Trial { airfield: Airfield.new(config, Orders()) }
}

fn Trial.now(self) -> MonotonicTime { MonotonicTime.distant_past() + 24h + 1s * @second }

// A lively sensor wavers a little around its wind, and a frozen one repeats it.
type Feed = lively(Str, Degrees, Speed) | frozen(Str, Degrees, Speed)

// Sends a sample for each feed, once a second.
fn Trial.run(edit self, time: Duration, feeds: [Feed]) {
  for _ in 0..time.seconds() {
    @second += 1
    for feed in feeds {
      (name, wind) = match feed {
        :frozen(name, direction, speed) => (name, Wind { direction, speed })
        :lively(name, direction, speed) => (
          name,
          Wind {
            direction: (direction + @second % 3 - 1).floor_mod(360),
            speed: if @second % 2 == 0 { speed } else { (speed - 0.1).abs() },
          },
        )
      }

      expect @airfield.record(name, wind, 0s, @now()) == :accepted
    }
  }
}

fn Trial.report(edit self, runway: Str) -> Report {
  @airfield.report(runway, @now()) else panic("the layout has that runway")
}

fn Trial.direction(edit self, runway: Str) -> wind.Direction? {
  @report(runway).evidence?.summary.direction
}

fn Trial.health(edit self, runway: Str) -> List<Health> {
  @report(runway).sensors.map(((_, health)) => health)
}

test "a runway's wind comes from all of its own sensors, and no others" {
  var trial = Trial()
  trial.run(1m, [:lively("west", 350, 10), :lively("middle", 10, 10), :lively("east", 30, 10)])
  expect trial.direction("09") == :from(360) and trial.direction("27") == :from(20)
}

test "a stuck sensor is set aside, and the runway's other one carries on" {
  var trial = Trial()
  trial.run(121s, [:frozen("west", 180, 40), :lively("middle", 90, 10)])
  expect trial.health("09") == [:stuck, :ok]
  expect trial.direction("09") == :from(90) and trial.report("09").evidence?.summary.gust is none
}

test "a runway whose only sensor is stuck has no wind to report" {
  var trial = Trial()
  trial.run(121s, [:frozen("west", 180, 4)])
  expect trial.health("09") == [:stuck, :missing] and trial.report("09").evidence is none
}

test "a jammed vane is set aside in a gusty wind that has lulls" {
  var trial = Trial()
  for _ in 0..2 {
    for second in 0..89 {
      trial.run(1s, [:frozen("middle", 270, if second % 2 == 0 { 10 } else { 18 })])
    }

    trial.run(1s, [:frozen("middle", 270, 2.5)])
  }

  expect trial.health("27") == [:missing, :stuck] and trial.advice() == :unavailable
}

test "seized cups aren't taken for a calm while another sensor has wind" {
  var trial = Trial()
  trial.run(5m, [:frozen("west", 0, 0), :frozen("east", 0, 0)])
  expect trial.direction("09") == :calm
  trial.run(4m, [:frozen("west", 0, 0), :lively("east", 270, 12)])
  expect trial.health("09") == [:stuck, :missing] and trial.report("09").evidence is none
}

// Runs the west sensor at 0 beside the feeds, and returns whether it has been set aside.
fn Trial.doubts_calm(edit self, time: Duration, feeds: [Feed]) -> Bool {
  @run(time, feeds + [:frozen("west", 0, 0)])
  @health("09")[0] is :stuck
}

test "cups at 0 are stuck beside a mean of 5 knots, but not of 4.9, whatever the gusts" {
  cases: List<(Speed, Speed, Bool)> = [(4, 6, true), (4, 5.8, false), (0, 9.6, false)]
  (lull, gust, is_windy) = each(cases)
  var trial = Trial()
  for _ in 0..150 {
    trial.run(1s, [:frozen("east", 270, lull), :frozen("west", 0, 0)])
    trial.run(1s, [:frozen("east", 275, gust), :frozen("west", 0, 0)])
  }

  expect trial.health("09")[0] == if is_windy { :stuck } else { :ok }
}

// The east sensor is ok from its 11th sample.
test "cups at 0 are stuck once another sensor has been ok and windy for two minutes" {
  var trial = Trial()
  expect not trial.doubts_calm(130s, [:lively("east", 270, 12)])
  expect trial.doubts_calm(1s, [:lively("east", 270, 12)])
}

test "cups at 0 are stuck though the sensor that has wind keeps dropping out" {
  var trial = Trial()
  expect not trial.doubts_calm(80s, [:lively("east", 270, 20)])
  expect not trial.doubts_calm(20s, [])
  expect trial.doubts_calm(80s, [:lively("east", 270, 20)])
}

test "a stale sensor's wind doesn't discredit cups at 0, though it's still in the window" {
  var trial = Trial()
  expect not trial.doubts_calm(1m, [:lively("east", 270, 12)])
  expect not trial.doubts_calm(5m, [])
}

test "a sensor that's warming up doesn't discredit cups at 0" {
  var trial = Trial(Timing { warm_up: 5m })
  expect not trial.doubts_calm(5m, [:lively("east", 270, 12)])
  expect trial.health("27") == [:warming_up, :missing]
}

test "a sensor that sticks doesn't discredit cups at 0" {
  var trial = Trial()
  expect not trial.doubts_calm(5m, [:frozen("east", 270, 12)])
  expect trial.health("27") == [:stuck, :missing]
}

// In this window, its own mean stays over 5 knots for longer than the two minutes.
test "a sensor's own earlier wind doesn't discredit its cups at 0" {
  var trial = Trial(Timing { window: 10m })
  trial.run(2m, [:lively("west", 90, 40)])
  expect not trial.doubts_calm(5m, [])
}

test "two sensors that fall calm together don't discredit each other" {
  var trial = Trial(Timing { window: 10m })
  trial.run(3m, [:lively("west", 270, 20), :lively("east", 270, 20)])
  expect not trial.doubts_calm(11m, [:frozen("east", 0, 0)])
  expect trial.direction("09") == :calm and trial.direction("27") == :calm
}

type Seconds = Int where 2 <= it <= 40
type LightAir = Speed where it < 5

test "cups at 0 are believed while no sensor reads 5 knots, whatever blew before" (
  window: Seconds,
  stuck: Seconds,
  before: Speed,
  after: LightAir,
) {
  var trial = Trial(Timing { window: 1s * window, stale: 2s, stuck: 1s * stuck })
  trial.run(40s, [:lively("west", 270, before), :lively("east", 270, before)])
  expect not trial.doubts_calm(45s, [:lively("east", 270, after)])
}

test "a gust is remembered after the sensor that saw it falls silent" {
  var trial = Trial()
  trial.run(20s, [:lively("west", 90, 10), :lively("middle", 90, 10)])
  trial.run(1s, [:frozen("west", 180, 30)])
  trial.run(120s, [:lively("middle", 90, 10)])
  expect trial.health("09") == [:stale, :ok] and trial.report("09").evidence?.summary.gust == 30
  trial.run(1s, [:lively("middle", 90, 10)])
  expect trial.report("09").evidence?.summary.gust is none
}

fn Trial.advice(edit self) -> Advice<Name> { @report("09").advice }

// Runs the shared sensor, and polls every second. Returns how long the advice stayed as it was.
fn Trial.time_to_change(edit self, limit: Duration, direction: Degrees, speed: Speed) -> Duration? {
  before = @advice()
  for second in 1..=limit.seconds() {
    @run(1s, [:lively("middle", direction, speed)])
    if @advice() != before { return 1s * second }
  }

  none
}

fn using_27() -> Trial {
  var trial = Trial()
  trial.run(3m, [:lively("middle", 270, 4)])
  expect trial.advice() == :use("27")
  trial
}

test "a reversal of a minute or two doesn't change the advice" {
  var trial = using_27()
  expect trial.time_to_change(each(1s, 1m, 2m), 90, 4) is none
  expect trial.time_to_change(10m, 270, 4) is none
}

// The mean takes 83 seconds to favor 09 by the margin, and then the hold is 180.
test "a lasting reversal changes the advice, whether or not anyone polls" {
  var polled = using_27()
  expect polled.time_to_change(10m, 90, 4) == 263s

  var unwatched = using_27()
  unwatched.run(each(262s, 264s), [:lively("middle", 90, 4)])
  expect unwatched.advice() == if unwatched.second > 180 + 263 { :use("09") } else { :use("27") }
}

test "a silence that nobody polled in doesn't count toward a change" {
  var trial = using_27()
  trial.run(2m, [:lively("middle", 90, 4)])
  trial.run(each(20s, 1h), [])
  trial.run(3m, [:lively("middle", 90, 4)])
  expect trial.advice() == :use("27")
}

test "a wind exactly at a limit is within it, and a tenth more is beyond it" {
  for (direction, speed) in [(360, 15), (180, 15), (300, 30), (90, 5), (30, 10)] {
    limit = Speed.of(Knots.units(speed * 10)) else panic("that's a speed")
    var trial = using_27()
    trial.run(1s, [:frozen("east", direction, limit)])
    expect trial.advice() == :use("27")
    trial.run(1s, [:frozen("east", direction, limit + 0.1)])
    expect trial.report("27").outlook is :beyond_limits(_) and trial.advice() == :wait
  }
}

test "a sensor that returns from an outage with its last direction isn't taken for stuck" {
  var trial = using_27()
  trial.run(1s, [:frozen("east", 300, 8)])
  trial.run(130s, [:lively("middle", 270, 4)])
  trial.run(1s, [:frozen("east", 300, 40)])
  expect trial.health("27") == [:warming_up, :ok]
  expect trial.report("27").outlook is :beyond_limits(_)
}

test "the recent headwind is of the runway's samples that are no older than stale" {
  var trial = Trial()
  trial.run(1m, [:lively("east", 270, 4)])
  trial.run(1s, [:frozen("east", 90, 100)])
  trial.run(15s, [:frozen("east", 270, 4)])
  expect trial.report("27").evidence?.recent_headwind == -2.5
  trial.run(1s, [:frozen("east", 270, 4)])
  expect trial.report("27").evidence?.recent_headwind == 4
}

test "no runway is advised until a gust across both has left the window" {
  var trial = using_27()
  trial.run(1s, [:frozen("middle", 360, 16)])
  expect trial.advice() == :no_runway
  expect trial.time_to_change(10m, 270, 4) == 121s and trial.advice() == :use("27")
}

// `across` is the crosswind on the strip, and `down_27` is the headwind on 27.
table Breeze   | direction: Degrees | speed: Speed | across: Int | down_27: Int {
  faint_west   | 270                | 1            | 0           | 1
  light_west   | 270                | 2            | 0           | 2
  west         | 270                | 4            | 0           | 4
  faint_east   | 90                 | 1            | 0           | -1
  east         | 90                 | 4            | 0           | -4
  strong_east  | 90                 | 12           | 0           | -12
  strong_south | 180                | 12           | 12          | 0
  south_gale   | 180                | 20           | 20          | 0
  north_gale   | 360                | 20           | 20          | 0
}

// A spell has a wind for 09's sensor and one for 27's. It may be one gust, or outlast the hold.
type SpellLength = Int where 1 <= it <= 12
type Spells = List<(SpellLength, [Breeze; 2])> where it.size <= 8

const short_times = Timing { window: 8s, stale: 3s, warm_up: 1s, hold: 6s }

// A change of runway. `recent_gain` is how much more recent headwind the new one had.
data Change { was_within_limits: Bool, recent_gain: F64, was_better_for_hold: Bool }

// A display's record of the polls it made, and of the winds that really blew.
type Logbook {
  winds: List<(Int, [Breeze; 2])> = [],
  advised: Name = "27",
  better_since: Int? = none,  // of the other runway
  changes: List<Change> = [],
}

fn Logbook.poll(edit self, edit trial: Trial) {
  other: Name = if @advised == "27" { "09" } else { "27" }
  current = trial.report(@advised)
  rival = trial.report(other)
  is_within = current.outlook is :usable(_, _)
  is_better = rival.outlook is :usable(_, _)
    and (not is_within or mean_headwind(rival) - mean_headwind(current) >= 3)
  @better_since = if is_better { @better_since else trial.second } else { none }
  if current.advice != :use(other) { return }

  recent = @winds.filter(((second, _)) => 1s * (trial.second - second) <= short_times.stale)
  lead_of_27 = F64(recent.sum(((_, ends)) => ends[0].down_27 + ends[1].down_27)) / F64(recent.size)
  @changes.push(Change {
    was_within_limits: is_within,
    recent_gain: if other == "27" { lead_of_27 } else { -lead_of_27 },
    was_better_for_hold: @better_since is some(since)
      and 1s * (trial.second - since) >= short_times.hold,
  })

  @advised = other
  @better_since = none
}

fn mean_headwind(report: Report) -> Knots {
  report.evidence?.summary.headwind else panic("the sensors never fall silent")
}

// It polls before each second's samples as well as after, so that it sees every review.
fn changes_in(spells: Spells) -> List<Change> {
  var trial = Trial(short_times), logbook = Logbook {}
  opening: Spells = [(10, [:west, :west])]
  for (seconds, ends) in opening + spells {
    for _ in 0..seconds {
      trial.second += 1
      if trial.second > 10 { logbook.poll(edit trial) }
      for (name, breeze) in [("west", ends[0]), ("east", ends[1])] {
        wind = Wind { direction: breeze.direction, speed: breeze.speed }
        expect trial.airfield.record(name, wind, 0s, trial.now()) == :accepted
      }

      logbook.winds.push((trial.second, ends))
      if trial.second >= 10 { logbook.poll(edit trial) }
    }
  }

  logbook.changes
}

test "the advice moves to less recent headwind only if that runway was better for the hold" (
  spells: Spells,
) {
  for change in changes_in(spells) { expect change.recent_gain >= 0 or change.was_better_for_hold }
}

test "a runway within the limits is left only for one that the recent wind favors by the margin" (
  spells: Spells,
) {
  for change in changes_in(spells) {
    if change.was_within_limits {
      expect change.recent_gain >= 3 and change.was_better_for_hold
    }
  }
}

fn Trial.order(edit self, verb: Verb, runways: [Name]) {
  order = orders.order(@airfield.orders.last_number() + 1, verb, runways)
  expect @airfield.judge(order) is :accepted
  @airfield.obey(order, @now())
}

test "a wind exactly at a wet limit is within it, and only the wet runway is judged by it" {
  cases: List<(Degrees, Speed)> = [(360, 10), (180, 10), (90, 2)]
  (direction, limit) = each(cases)
  var trial = using_27()
  trial.order(:wet, ["27"])
  trial.run(1s, [:frozen("middle", direction, limit)])
  expect trial.advice() == :use("27")
  trial.run(1s, [:frozen("middle", direction, limit + 0.1)])
  expect trial.report("27").outlook is :beyond_limits(_)
  expect trial.report("09").outlook is :usable(_, _)
  trial.order(:dry, ["27"])
  expect trial.advice() == :use("27")
}

// With no orders, this reversal changes the advice after 263 seconds.
test "a hold starts again after USE or a reopening, and not after an order that changes nothing" {
  cases: List<(List<(Verb, Name)>, Duration)> = [
    ([(:open, "09"), (:open, "27"), (:dry, "09")], 63s),
    ([(:use, "27")], 180s),
    ([(:close, "09"), (:open, "09")], 180s),
  ]
  (commands, expected) = each(cases)
  var trial = using_27()
  expect trial.time_to_change(200s, 90, 4) is none
  for (verb, runway) in commands { trial.order(verb, [runway]) }
  expect trial.time_to_change(10m, 90, 4) == expected
}

test "after the chosen runway is closed, the advice waits to hear of every open one" {
  var trial = Trial()
  trial.order(:use, ["27"])
  trial.run(100s, [:lively("west", 90, 4)])
  trial.order(:close, ["27", "09"])
  trial.order(:open, ["27", "09"])
  trial.run(179s, [:lively("west", 90, 4)])
  expect trial.advice() == :unavailable
  trial.run(1s, [:lively("west", 90, 4)])
  expect trial.advice() == :use("09")
}

test "a closed runway's sensor still discredits cups at 0" {
  var trial = Trial()
  trial.order(:close, ["27"])
  expect trial.doubts_calm(131s, [:lively("east", 270, 12)])
}

type Ends = east_end | west_end | both
type Event = blow(SpellLength, Breeze) | silence(SpellLength) | order(Verb, Ends) | restart
type Events = List<Event> where it.size <= 16

// It keeps its own record of the orders and of the winds that blew. Returns the last advice.
fn check_advice_after_each(events: Events, has_calm_runway: Bool) -> Advice<Name> {
  var trial = Trial(short_times, calm_runway: if has_calm_runway { "27" } else { none })
  var closed = Set<Name>(), wet = Set<Name>(), winds = List<(Int, Breeze)>()
  opening: Events = [:blow(3, :light_west)]
  for event in opening + events {
    match event {
      :blow(seconds, breeze) => for _ in 0..seconds {
        trial.run(1s, [:frozen("middle", breeze.direction, breeze.speed)])
        winds.push((trial.second, breeze))
      }
      :silence(seconds) => trial.run(1s * seconds, [])
      :order(verb, ends) => {
        names: List<Name> = match ends {
          :east_end => ["27"]
          :west_end => ["09"]
          :both => ["09", "27"]
        }

        if verb is :use and (names.size > 1 or closed.has(names[0])) { continue }
        trial.order(verb, names)
        for name in names {
          match verb {
            :close => _ = closed.add(name)
            :open => _ = closed.swap_remove(name)
            :wet => _ = wet.add(name)
            :dry => _ = wet.swap_remove(name)
            :use => {}
          }
        }
      }
      :restart => {
        trial.airfield = Airfield.new(trial.airfield.config, trial.airfield.orders)
        winds.clear()
      }
    }

    winds.retain(((second, _)) => 1s * (trial.second - second) <= short_times.window)
    runways: List<Name> = ["09", "27"]
    fit = runways.filter(
      name => not closed.has(name) and winds.all(((_, breeze)) => {
        tailwind = if name == "09" { breeze.down_27 } else { -breeze.down_27 }
        if wet.has(name) {
          breeze.across <= 10 and tailwind <= 2
        } else {
          breeze.across <= 15 and tailwind <= 5
        }
      })
    )
    is_fresh = winds.any(((second, _)) => 1s * (trial.second - second) <= short_times.stale)
    match trial.advice() {
      :use(name) => expect is_fresh and fit.has(name)
      :wait => expect is_fresh and fit.size == 1
      :no_runway => expect fit.is_empty()
      :unavailable => expect closed.size < 2 and trial.report("09").evidence is none
    }
  }

  trial.advice()
}

test "no orders get a runway advised that's closed, unobserved or beyond its surface's limits" (
  events: Events,
  has_calm_runway: Bool,
) {
  _ = check_advice_after_each(events, has_calm_runway)
}

// Generated events seldom come to this.
test "an order can leave the tower waiting, while the recent wind favors the wet runway" {
  events: Events = [:blow(1, :east), :blow(4, :west), :order(:wet, :east_end)]
  expect check_advice_after_each(events, has_calm_runway: each(false, true)) == :wait
}

// Returns both runways' reports after each second's samples.
fn reports_in(spells: Spells, calm_runway: Name?) -> List<[Report; 2]> {
  var trial = Trial(short_times, calm_runway), reports = List<[Report; 2]>()
  for (seconds, [west, east]) in spells {
    for _ in 0..seconds {
      trial.run(1s, [
        :frozen("west", west.direction, west.speed),
        :frozen("east", east.direction, east.speed),
      ])
      reports.push([trial.report("09"), trial.report("27")])
    }
  }

  reports
}

test "a calm-wind runway changes only the advice, and not even that until the wind is light" (
  spells: Spells,
) {
  without = reports_in(spells, calm_runway: none)
  var has_been_light = false
  for second, reports in reports_in(spells, calm_runway: "27") {
    if reports[1].evidence is some(evidence) and evidence.summary.speed < 5 {
      has_been_light = true
    }

    for at, report in reports {
      plain = without[second][at]
      expect Report { ..report, advice: plain.advice } == plain
      expect has_been_light or report.advice == plain.advice
    }
  }
}

type Windy = Speed where 5.1 <= it <= 30

// The run outlasts the time that the cups take to be found stuck, and a hold after that.
test "a calm-wind runway changes nothing while its cups are seized in a real wind" (
  direction: Degrees,
  speed: Windy,
) {
  (seized, working) =
    each(("east", "west"), ("east", "middle"), ("east", "west middle"), ("middle", "west east"))
  var feeds: List<Feed> = [:frozen(seized, 90, 0)]
  for name in working.words() { feeds.push(:lively(name, direction, speed)) }

  timing = Timing { ..short_times, stuck: 8s }
  var trial = Trial(timing, calm_runway: "27"), plain = Trial(timing)
  for _ in 0..20 {
    trial.run(1s, feeds)
    plain.run(1s, feeds)
    expect trial.advice() == plain.advice()
  }
}

test "cups at 0 are doubted only while both they and a sensor that has wind are ok" {
  var trial = Trial(calm_runway: "27")
  calm: List<Feed> = [:lively("middle", 90, 2)]
  (seized, blowing) = (Feed.frozen("east", 90, 0), Feed.lively("west", 90, 12))
  trial.run(20s, calm + [seized, blowing])
  expect trial.advice() == :use("09")

  // The other falls silent, and the hold runs from when it's stale.
  rest = calm + [each(seized, blowing)]
  trial.run(195s, rest)
  expect trial.advice() == :use("09")
  trial.run(1s, rest)
  expect trial.advice() == :use("27")
}

// Its mean is 4.95 or 4.925.
test "the mean speed is rounded as it's reported before it's judged light" {
  cases: List<(Duration, Knots, Name)> = [(2s, 5, "09"), (1s, 4.9, "27")]
  (at_five, speed, advised) = each(cases)
  var trial = Trial(Timing { warm_up: 3s }, calm_runway: "27")
  trial.run(4s - at_five, [:frozen("middle", 90, 4.9)])
  trial.run(at_five, [:frozen("middle", 90, 5)])
  expect trial.report("27").evidence?.summary.speed == speed and trial.advice() == :use(advised)
}

test "a gust that rules out the chosen runway doesn't send the tower downwind to the calm-wind one" {
  var trial = Trial(calm_runway: "27")
  trial.run(2m, [:lively("middle", 90, 4)])
  trial.order(:use, ["09"])
  trial.run(1s, [:frozen("west", 180, 20)])
  expect trial.report("27").outlook is :usable(_, _) and trial.advice() == :wait
  expect trial.time_to_change(10m, 90, 4) == 121s and trial.advice() == :use("09")
  expect trial.time_to_change(10m, 90, 4) == 58s and trial.advice() == :use("27")
}

// How a sensor sends: the gaps between its samples, over and over, how long each takes to arrive,
// and when it starts. None of them is more than `stale`.
data Pace { gaps: [Gap; 2], lag: Lag, start: Lag }
type Gap = Int where 1 <= it <= 4
type Lag = Int where 0 <= it <= 4

fn Pace.is_sampling(self, second: Int) -> Bool {
  turn = (second - @start).floor_mod(@gaps[0] + @gaps[1])
  turn == 0 or turn == @gaps[0]
}

const leisurely = Timing { window: 30s, stale: 4s, warm_up: 1s, stuck: 1h, hold: 20s }

// The paces of the sensors at the two ends, and how often a display polls, if it does.
data Traffic { paces: [Pace; 2], poll_every: SpellLength? }

// The tower puts `first` in use at second 0, once both sensors have been sending for a window.
// Returns the seconds at which the choice moved, whether or not a display saw it.
fn Traffic.moves(
  self,
  first: Name,
  calm_runway: Name?,
  wind_at: fn(Str, Int) -> Wind,
) -> List<Int> {
  var trial = Trial(leisurely, calm_runway), moves = List<Int>()
  for second in -30..100 {
    trial.second = second
    if second == 0 { trial.order(:use, [first]) }
    before = trial.airfield.advisor.chosen
    for (name, pace) in [("west", @paces[0]), ("east", @paces[1])] {
      if not pace.is_sampling(second - pace.lag) { continue }
      wind = wind_at(name, second - pace.lag)
      expect trial.airfield.record(name, wind, 1s * pace.lag, trial.now()) == :accepted
    }

    if @poll_every is some(interval) and second % interval == 0 {
      if trial.advice() is :use(name) { expect trial.report(name).evidence is not none }
    }

    if second >= 0 and trial.airfield.advisor.chosen != before { moves.push(second) }
  }

  moves
}

// In each, the other runway is better than the first all along.
table Reason | first: Str | calm_runway: Str? | west: Speed | east: Speed {
  headwind   | "27"       | none              | 4           | 4
  light_wind | "09"       | "27"              | 2           | 2
  seized     | "27"       | "27"              | 12          | 0
}

// The hold may need one more sample to begin, and another to end.
test "at any pace of samples and polls, a better runway is taken after the hold, and kept" (
  traffic: Traffic,
  reason: Reason,
) {
  first = Name.of(reason.first) else panic("that's a name")
  moves = traffic.moves(first, reason.calm_runway.map(name => Name(name)), (sensor, _) => {
    Wind { direction: 90, speed: if sensor == "west" { reason.west } else { reason.east } }
  })

  expect moves is [second] and 20 <= second <= 20 + 2 * 4
}

type ShiftLength = Int where 0 <= it <= 60

// A sample is recent for `stale`, and the next may be awaited for as long again.
test "at any pace of samples and polls, a shift moves the choice only while it's recent" (
  traffic: Traffic,
  lasts: ShiftLength,
) {
  moves = traffic.moves("27", none, (_, second) => {
    if 0 <= second < lasts {
      Wind { direction: 90, speed: 5 }
    } else {
      Wind { direction: 270, speed: 1 }
    }
  })

  for second in moves { expect 20 <= second < lasts + 2 * 4 }
}

// With no gap, 63 seconds of the hold are left. A backlog comes after it, and warms the sensor up
// again before the next review is due.
test "a longer gap starts the hold again, however soon the sensor is ok after it" {
  cases: List<(Int, Duration)> = [(15, 36s), (16, 180s)]
  (gap, expected) = each(cases)
  var trial = using_27()
  expect trial.time_to_change(200s, 90, 4) is none
  trial.run(1s * (gap + 12), [])
  expect trial.advice() == :unavailable
  for age in reverse 0..=12 {
    wind = Wind { direction: 89 + age % 3, speed: if age % 2 == 0 { 4 } else { 3.9 } }
    expect trial.airfield.record("middle", wind, 1s * age, trial.now()) == :accepted
  }

  expect trial.advice() == :use("27")
  expect trial.time_to_change(10m, 90, 4) == expected
}
