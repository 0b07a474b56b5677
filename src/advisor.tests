const reluctance = Reluctance { margin: 3, hold: 3m }

fn at(seconds: Int) -> MonotonicTime { MonotonicTime.distant_past() + 24h + 1s * seconds }

// An advisor for three runways, which has chosen the first.
fn using_first() -> Advisor {
  var advisor = Advisor(3, reluctance)
  expect advisor.review([:usable(5), :usable(5), :usable(0)], at(0)) == :use(0)
  advisor
}

test "a better runway is advised once it has been better for the whole hold" {
  var advisor = using_first()
  outlooks: List<Outlook> = [:usable(1), :usable(4), :usable(3.9)]
  expect advisor.review(outlooks, at(10)) == :use(0)
  expect advisor.review(outlooks, at(189)) == :use(0)
  expect advisor.review(outlooks, at(190)) == :use(1)
}

test "a lapse starts the hold again" {
  var advisor = using_first()
  better: List<Outlook> = [:usable(1), :usable(9), :unknown]
  _ = advisor.review(better, at(10))
  _ = advisor.review([:usable(1), each(:usable(3.9), :unknown, :beyond_limits), :unknown], at(100))
  _ = advisor.review(better, at(101))
  expect advisor.review(better, at(280)) == :use(0)
  expect advisor.review(better, at(281)) == :use(1)
}

test "two rivals that take turns at being best don't hold each other back" {
  var advisor = using_first()
  _ = advisor.review([:usable(0), :usable(9), :usable(8)], at(0))
  _ = advisor.review([:usable(0), :usable(8), :usable(9)], at(100))
  expect advisor.review([:usable(0), :usable(8), :usable(9)], at(180)) == :use(2)
}

test "a runway beyond the limits is given up at once, even if no other will do" {
  expect using_first().review([:beyond_limits, :usable(-4), :usable(-2)], at(1)) == :use(2)
  expect using_first().review([:beyond_limits, :beyond_limits, :unknown], at(1)) == :unavailable

  var advisor = using_first()
  expect advisor.review([:beyond_limits, :beyond_limits, :beyond_limits], at(1)) == :no_runway
  expect advisor.review([:usable(0), :usable(1), :usable(2)], at(2)) == :use(0)
}

test "a short outage doesn't change the runway, but a long one does" {
  var advisor = using_first()
  outage: List<Outlook> = [:unknown, :usable(5), :usable(0)]
  expect advisor.review(outage, at(10)) == :unavailable
  expect advisor.review([:usable(5), :usable(5), :usable(0)], at(100)) == :use(0)
  expect advisor.review(outage, at(110)) == :unavailable
  expect advisor.review(outage, at(290)) == :use(1)
}

test "the first choice doesn't go to whichever sensor starts first" {
  var advisor = Advisor(2, reluctance)
  expect advisor.review([:usable(-4), :unknown], at(0)) == :unavailable
  expect advisor.review([:usable(-4), :usable(4)], at(1)) == :use(1)
}

// The model keeps every review since the last change, and looks back through them.
type Model { chosen: Int? = none, reviews: List<(Int, [Outlook; 3])> = [] }

fn Model.beats_chosen(self, runway: Int, outlooks: [Outlook]) -> Bool {
  :usable(headwind) = outlooks[runway] else return false
  chosen = @chosen else return true
  if outlooks[chosen] is :usable(other) { headwind >= other + 3 } else { true }
}

fn Model.has_lasted(self, runway: Int, second: Int) -> Bool {
  for _, (then, outlooks) in reverse @reviews {
    if not @beats_chosen(runway, outlooks) { return false }
    if second - then >= 180 { return true }
  }

  false
}

fn Model.review(edit self, outlooks: [Outlook; 3], second: Int) -> Advice<Int> {
  @reviews.push((second, outlooks))
  is_forced = match @chosen {
    some(chosen) => outlooks[chosen] is :beyond_limits
    none => outlooks.all(outlook => outlook is not :unknown)
  }

  var options = List<(Knots, Int)>()
  for runway, outlook in outlooks {
    if outlook is :usable(headwind) and (is_forced or @has_lasted(runway, second)) {
      options.push((-headwind, runway))
    }
  }

  if options.min() is some((_, runway)) { self = Model { chosen: runway } }
  if @chosen is some(chosen) and outlooks[chosen] is :usable(_) { return :use(chosen) }
  if outlooks == [:beyond_limits, :beyond_limits, :beyond_limits] { return :no_runway }
  :unavailable
}

// There are few outlooks and pauses, so that ties and exact margins and holds are common.
table Weather | outlook: Outlook {
  dark        | :unknown
  rough       | :beyond_limits
  behind      | :usable(-2)
  light       | :usable(1)
  nearly      | :usable(3.9)
  strong      | :usable(8)
}

type Minutes = Int where 0 <= it <= 3

test "the advisor agrees with a model that remembers everything" (
  steps: List<(Minutes, [Weather; 3])>,
) {
  var advisor = Advisor(3, reluctance), model = Model {}, second = 0
  for (minutes, [a, b, c]) in steps {
    second += 60 * minutes
    outlooks = [a.outlook, b.outlook, c.outlook]
    expect advisor.review(outlooks, at(second)) == model.review(outlooks, second)
  }
}
