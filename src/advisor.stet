// Decides which runway to use. A runway is its position in the config.
import ./wind { Knots, Velocity }

// What the wind says about one runway.
pub type Outlook = unknown | beyond_limits | usable(headwind: Velocity)

// `no_runway` means that every one is known to be beyond the limits.
pub type Advice<Runway> = use(Runway) | no_runway | unavailable

// A rival has to have `margin` more headwind than the chosen runway, for all of `hold`.
pub data Reluctance { margin: Knots, hold: Duration }

pub type Advisor {
  pub readonly reluctance: Reluctance,

  // This is kept while no runway can be advised, so that the same one is taken up again.
  pub readonly chosen: Int? = none,

  // For each runway, when it began to be better than the chosen one. Each has its own time, so two
  // that take turns at being best don't hold each other back.
  pub readonly better_since: List<MonotonicTime?>,
}
  claim if @chosen is some(runway) { 0 <= runway < @better_since.size }

pub fn Advisor.new(runways: Size, reluctance: Reluctance) -> Advisor {
  Advisor { reluctance, better_since: List.filled(runways, none) }
}

spec fn beats(rival: Outlook, current: Outlook, margin: Knots) -> Bool {
  rival is :usable(more) and if current is :usable(less) { more >= less + margin }
}

pub fn Advisor.review(edit self, outlooks: [Outlook], now: MonotonicTime) -> Advice<Int> {
  require outlooks.size == @better_since.size
  claim @better_since.size == outlooks.size and @reluctance == old @reluctance
  spec before = (old self).chosen_outlook(outlooks)

  // Only a runway that's known to be within the limits is advised.
  claim if result is :use(runway) { @chosen == runway and outlooks[runway] is :usable(_) }
  claim (result is :no_runway) == every outlook in outlooks { outlook is :beyond_limits }

  // If the chosen runway is usable, or a limit rules it out and another is, a runway is advised.
  claim if before is :usable(_) { result is :use(_) }
  claim if before is :beyond_limits and outlooks.any(outlook => outlook is :usable(_)) {
    result is :use(_)
  }

  // Unless a limit forces it, a change goes to a runway that's better, and has been for the hold.
  claim if old @chosen is not none and @chosen != old @chosen and before is not :beyond_limits {
    @chosen is some(runway)
      and beats(outlooks[runway], before, @reluctance.margin)
      and now - ((old @better_since)[runway] else now) >= @reluctance.hold
  }

  // That time is dropped at any review where the runway isn't better, and at every change.
  claim every runway, time in @better_since {
    if time is some(since) {
      @chosen == old @chosen
        and beats(outlooks[runway], before, @reluctance.margin)
        and since == ((old @better_since)[runway] else now)
    }
  }

  // Otherwise it's kept, and a runway that has lasted the hold is never left waiting.
  claim if @chosen == old @chosen {
    every runway, outlook in outlooks {
      if beats(outlook, before, @reluctance.margin) and @chosen != runway {
        @better_since[runway] is some(since) and now - since < @reluctance.hold
      }
    }
  }

  // The first choice is made as soon as every runway is known and one is usable. Until then, it
  // waits for the hold.
  claim if old @chosen is none and not outlooks.has(:unknown) {
    if outlooks.any(outlook => outlook is :usable(_)) { result is :use(_) }
  }

  claim if old @chosen is none and outlooks.has(:unknown) and @chosen is some(runway) {
    now - ((old @better_since)[runway] else now) >= @reluctance.hold
  }

  // The choice only moves to a usable runway, which is then advised.
  claim if @chosen != old @chosen { result is :use(_) }

  current = @chosen_outlook(outlooks)
  for runway, outlook in outlooks {
    is_rival = @chosen != runway and is_better(outlook, current, @reluctance.margin)
    @better_since[runway] = if is_rival { @better_since[runway] else now } else { none }
  }

  // The first choice waits to hear of every runway, or it would go to whichever sensor starts
  // first.
  is_urgent = current is :beyond_limits or (@chosen is none and not outlooks.has(:unknown))
  if @best_rival(outlooks, is_urgent, now) is some(runway) {
    @chosen = runway
    @better_since = List.filled(outlooks.size, none)
  }

  @advice(outlooks)
}

// Of the rivals that have lasted, returns the one with most headwind, or the first in a tie.
fn Advisor.best_rival(self, outlooks: [Outlook], is_urgent: Bool, now: MonotonicTime) -> Int? {
  require outlooks.size == @better_since.size

  var best: (Int, Velocity)? = none
  for runway, outlook in outlooks {
    :usable(headwind) = outlook else continue
    since = @better_since[runway] else continue
    if not is_urgent and now - since < @reluctance.hold { continue }
    if best is some((_, most)) and most >= headwind { continue }
    best = (runway, headwind)
  }

  best?.0
}

fn Advisor.chosen_outlook(self, outlooks: [Outlook]) -> Outlook {
  require outlooks.size == @better_since.size

  if @chosen is some(runway) { outlooks[runway] } else { :unknown }
}

fn is_better(rival: Outlook, current: Outlook, margin: Knots) -> Bool {
  :usable(rival_headwind) = rival else return false
  :usable(current_headwind) = current else return true
  rival_headwind - current_headwind >= margin
}

fn Advisor.advice(self, outlooks: [Outlook]) -> Advice<Int> {
  require outlooks.size == @better_since.size

  if @chosen is some(runway) and outlooks[runway] is :usable(_) { return :use(runway) }
  if outlooks.all(outlook => outlook is :beyond_limits) { :no_runway } else { :unavailable }
}
