const reluctance = Reluctance { margin: 3, hold: 3m }

fn at(seconds: Int) -> MonotonicTime { MonotonicTime.distant_past() + 24h + 1s * seconds }

// A usable runway whose wind hasn't shifted.
fn steady(headwind: Velocity) -> Outlook { :usable(headwind, headwind) }

fn Advisor.see(
  edit self,
  outlooks: [Outlook],
  now: MonotonicTime,
  preferred: Int? = none,
) -> Advice<Int> {
  preference = preferred.map(runway => Preference { runway, is_recent_light: true })
  view = View { outlooks, preference }
  @review(view, view, now)
}

// An advisor for three runways, which has chosen the first.
fn using_first() -> Advisor {
  var advisor = Advisor(3, reluctance)
  expect advisor.see([steady(5), steady(5), steady(0)], at(0)) == :use(0)
  advisor
}

test "a better runway is advised once it has been better for the whole hold" {
  var advisor = using_first()
  outlooks: List<Outlook> = [steady(1), steady(4), steady(3.9)]
  expect advisor.see(outlooks, at(10)) == :use(0)
  expect advisor.see(outlooks, at(189)) == :use(0)
  expect advisor.see(outlooks, at(190)) == :use(1)
}

test "a lapse starts the hold again" {
  var advisor = using_first()
  better: List<Outlook> = [steady(1), steady(9), :unknown]
  _ = advisor.see(better, at(10))
  _ = advisor.see([steady(1), each(steady(3.9), :unknown, :beyond_limits(-2)), :unknown], at(100))
  _ = advisor.see(better, at(101))
  expect advisor.see(better, at(280)) == :use(0)
  expect advisor.see(better, at(281)) == :use(1)
}

test "a runway that has lasted waits for the recent wind, and its hold doesn't start again" {
  var advisor = using_first()
  faded: List<Outlook> = [steady(1), :usable(9, 3.9), :unknown]
  expect advisor.see(faded, at(10)) == :use(0)
  expect advisor.see(faded, at(190)) == :use(0)
  expect advisor.see([steady(1), :usable(9, 4), :unknown], at(191)) == :use(1)
}

test "two rivals that take turns at being best don't hold each other back" {
  var advisor = using_first()
  _ = advisor.see([steady(0), steady(9), steady(8)], at(0))
  _ = advisor.see([steady(0), steady(8), steady(9)], at(100))
  expect advisor.see([steady(0), steady(8), steady(9)], at(180)) == :use(2)
}

test "a runway beyond the limits is given up at once, even if no other will do" {
  expect using_first().see([:beyond_limits(-2), steady(-4), steady(-2)], at(1)) == :use(2)
  expect using_first().see([:beyond_limits(-2), :beyond_limits(-2), :unknown], at(1))
    == :unavailable

  var advisor = using_first()
  expect advisor.see([:beyond_limits(-2), :beyond_limits(-2), :beyond_limits(-2)], at(1))
    == :no_runway
  expect advisor.see([steady(0), steady(1), steady(2)], at(2)) == :use(0)
}

test "a runway with less recent headwind replaces one beyond the limits only after the hold" {
  var advisor = using_first()
  outlooks: List<Outlook> = [:beyond_limits(4), :usable(9, 3.9), :unknown]
  expect advisor.see(outlooks, at(10)) == :wait
  expect advisor.see(outlooks, at(189)) == :wait
  expect advisor.see(outlooks, at(190)) == :use(1)
}

test "of the runways that qualify, the one with most mean headwind is picked" {
  expect using_first().see([:beyond_limits(4), :usable(9, 3.9), :usable(1, 4)], at(1)) == :use(2)
  expect using_first().see([:beyond_limits(4), :usable(1, 9), :usable(2, 4)], at(1)) == :use(2)
}

test "a short outage doesn't change the runway, but a long one does" {
  var advisor = using_first()
  outage: List<Outlook> = [:unknown, steady(5), steady(0)]
  expect advisor.see(outage, at(10)) == :unavailable
  expect advisor.see([steady(5), steady(5), steady(0)], at(100)) == :use(0)
  expect advisor.see(outage, at(110)) == :unavailable
  expect advisor.see(outage, at(290)) == :use(1)
}

test "the first choice doesn't go to whichever sensor starts first" {
  var advisor = Advisor(2, reluctance)
  expect advisor.see([steady(-4), :unknown], at(0)) == :unavailable
  expect advisor.see([steady(-4), steady(4)], at(1)) == :use(1)
}

test "a closed runway delays nothing, and is no reason to hope for one" {
  var advisor = Advisor(2, reluctance)
  expect advisor.see([:closed, :closed], at(0)) == :no_runway
  expect advisor.see([:beyond_limits(0), :closed], at(0)) == :no_runway
  expect advisor.see([:unknown, :closed], at(0)) == :unavailable
  expect advisor.see([steady(-4), :closed], at(0)) == :use(0)
  expect advisor.see([:beyond_limits(0), :closed], at(1)) == :no_runway
}

test "a choice from outside starts every hold again, even if it's the same choice" {
  var advisor = using_first()
  outlooks: List<Outlook> = [steady(1), steady(9), steady(0)]
  _ = advisor.see(outlooks, at(10))
  runway = each(0, 2)
  advisor.choose(runway)
  expect advisor.see(outlooks, at(100)) == :use(runway)
  expect advisor.see(outlooks, at(279)) == :use(runway)
  expect advisor.see(outlooks, at(280)) == :use(1)
}

test "the preferred runway needs the hold but no margin, and headwind doesn't then beat it" {
  var advisor = using_first()
  outlooks: List<Outlook> = [steady(4), steady(-4), steady(0)]
  expect advisor.see(outlooks, at(10), preferred: 1) == :use(0)
  expect advisor.see(outlooks, at(189), preferred: 1) == :use(0)
  expect advisor.see(outlooks, at(190), preferred: 1) == :use(1)
  expect advisor.see(outlooks, at(200), preferred: 1) == :use(1)
  expect advisor.see(outlooks, at(1000), preferred: 1) == :use(1)
  expect advisor.see(outlooks, at(1001)) == :use(1)
  expect advisor.see(outlooks, at(1180)) == :use(1)
  expect advisor.see(outlooks, at(1181)) == :use(0)
}

test "the preferred runway waits until the recent wind is light, or favors it by the margin" {
  picked_up = View {
    outlooks: [steady(1), :usable(0, 3.9), :unknown],
    preference: Preference { runway: 1, is_recent_light: false },
  }

  var advisor = using_first()
  expect advisor.review(picked_up, picked_up, at(10)) == :use(0)
  expect advisor.review(picked_up, picked_up, at(190)) == :use(0)
  view = each(
    View { ..picked_up, preference: Preference { runway: 1, is_recent_light: true } },
    View { ..picked_up, outlooks: [steady(1), :usable(0, 4), :unknown] },
  )
  expect advisor.review(view, view, at(191)) == :use(1)
}

test "the preferred runway wins if it qualifies with another, but not if that one does sooner" {
  (light_from, winner) = each((10, 2), (11, 1))
  var advisor = using_first()
  outlooks: List<Outlook> = [steady(0), steady(4), steady(-4)]
  _ = advisor.see(outlooks, at(10))
  _ = advisor.see(outlooks, at(light_from), preferred: 2)
  expect advisor.see(outlooks, at(190), preferred: 2) == :use(winner)
}

test "the preferred runway stands in at once only if it has as much recent headwind" {
  expect using_first().see([:beyond_limits(1), steady(4), steady(1)], at(1), preferred: 2)
    == :use(2)
  expect using_first().see([:beyond_limits(1), steady(4), steady(0.9)], at(1), preferred: 2)
    == :use(1)

  var advisor = using_first()
  outlooks: List<Outlook> = [:beyond_limits(1), :closed, steady(0.9)]
  expect advisor.see(outlooks, at(10), preferred: 2) == :wait
  expect advisor.see(outlooks, at(189), preferred: 2) == :wait
  expect advisor.see(outlooks, at(190), preferred: 2) == :use(2)
}

test "a preferred runway that isn't usable is passed over, or given up" {
  unusable = each(Outlook.closed, :beyond_limits(0))
  expect Advisor(2, reluctance).see([unusable, steady(1)], at(0), preferred: 0) == :use(1)
  expect using_first().see([:beyond_limits(0), steady(1), :closed], at(1), preferred: 0) == :use(1)
}

test "the first choice comes no sooner for a preferred runway, but goes to it though it came late" {
  var advisor = Advisor(3, reluctance)
  expect advisor.see([steady(4), :unknown, :unknown], at(0)) == :unavailable
  outlooks: List<Outlook> = [steady(4), steady(-4), :unknown]
  expect advisor.see(outlooks, at(179), preferred: 1) == :unavailable
  expect advisor.see(outlooks, at(180), preferred: 1) == :use(1)
}

// The model keeps every review since the last change, outside choice or sleep, and looks back
// through them.
type Model { chosen: Int? = none, reviews: List<(Int, View, View)> = [] }

fn Model.beats_chosen(self, runway: Int, view: View) -> Bool {
  outlooks = view.outlooks
  preferred = view.preference?.runway
  :usable(headwind, _) = outlooks[runway] else return false
  chosen = @chosen else return true
  :usable(other, _) = outlooks[chosen] else return true
  if preferred == chosen { false } else { preferred == runway or headwind >= other + 3 }
}

fn Model.has_lasted(self, runway: Int, second: Int) -> Bool {
  for _, (then, view, last_known) in reverse @reviews {
    if @beats_chosen(runway, view) {
      if second - then >= 180 { return true }
    } else if not @beats_chosen(runway, last_known) {
      return false
    }
  }

  false
}

// Whether a usable chosen runway is kept from that one, however long it has been better.
fn Model.holds_out(self, runway: Int, view: View) -> Bool {
  some(:usable(_, other)) = @chosen.map(chosen => view.outlooks[chosen]) else return false
  :usable(_, recent) = view.outlooks[runway] else return true
  is_still_calm = view.preference is some(calm) and calm.runway == runway and calm.is_recent_light
  not @beats_chosen(runway, view) or (recent < other + 3 and not is_still_calm)
}

fn Model.review(edit self, view: View, last_known: View, second: Int) -> Advice<Int> {
  outlooks = view.outlooks
  preferred = view.preference?.runway
  @reviews.push((second, view, last_known))
  var options = List<(Knots, Int)>()
  for runway, outlook in outlooks {
    :usable(headwind, recent) = outlook else continue
    if @holds_out(runway, view) or @holds_out(runway, last_known) { continue }
    has_lasted = @has_lasted(runway, second)
    qualifies = match @chosen.map(chosen => outlooks[chosen]) {
      some(:beyond_limits(other)) => has_lasted or recent >= other
      some(:usable(_, _) | :unknown | :closed) => has_lasted
      none => has_lasted or outlooks.all(each => each is not :unknown)
    }

    if qualifies { options.push((-headwind, runway)) }
  }

  if options.min() is some((_, runway)) {
    calm_wins = preferred is some(calm)
      and outlooks[calm] is :usable(_, _)
      and (@chosen is none or options.any(((_, option)) => option == calm))
    self = Model { chosen: if calm_wins { preferred } else { runway } }
  }

  if @chosen is some(chosen) and outlooks[chosen] is :usable(_, _) { return :use(chosen) }
  open = outlooks.filter(outlook => outlook is not :closed)
  if open.all(outlook => outlook is :beyond_limits(_)) { return :no_runway }
  if @chosen is some(chosen) and outlooks[chosen] is :beyond_limits(_) {
    if outlooks.any(outlook => outlook is :usable(_, _)) { return :wait }
  }

  :unavailable
}

// There are few outlooks and pauses, so that ties and exact margins and holds are common.
table Weather | outlook: Outlook {
  shut        | :closed
  dark        | :unknown
  rough       | :beyond_limits(-2)
  gusty       | :beyond_limits(4)
  behind      | steady(-2)
  light       | steady(1)
  nearly      | steady(3.9)
  strong      | steady(8)
  rising      | :usable(1, 4)
  fading      | :usable(8, 3.9)
}

type Minutes = Int where 0 <= it <= 3
type Position = Int where 0 <= it < 3

// An awaited sensor may hide a runway's wind, or the only reason to doubt that the wind is light.
type Hidden = runway(Position) | doubt

test "the advisor agrees with a model that remembers everything" (
  steps: List<(Minutes, [Weather; 3], Bool, Bool, Hidden?)>,
  sleep_before: u8,
  choose_before: u8,
  choice: Position?,
  calm_runway: Position?,
) {
  var advisor = Advisor(3, reluctance), model = Model {}, second = 0
  for step, (minutes, [a, b, c], is_light, is_recent_light, hidden) in steps {
    if step == sleep_before {
      advisor.restart_holds()
      model.reviews.clear()
    }

    if step == choose_before {
      advisor.choose(choice)
      model = Model { chosen: choice }
    }

    second += 60 * minutes
    preferred: Int? = if is_light { calm_runway } else { none }
    preference = preferred.map(runway => Preference { runway, is_recent_light })
    var view = View { outlooks: [a.outlook, b.outlook, c.outlook], preference }
    last_known = if hidden is some(:doubt) { View { ..view, preference: none } } else { view }
    if hidden is some(:runway(runway)) {
      view.outlooks[runway] = :unknown
      if preferred == runway { view.preference = none }
    }

    expect advisor.review(view, last_known, at(second)) == model.review(view, last_known, second)
  }
}
