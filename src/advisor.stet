// Decides which runway to use. A runway is its position in the config.
part advisor/terms

import ./wind { Knots, Velocity }

// What the wind says about one runway. `headwind` is the mean of the whole window, and `recent` is
// that of the samples that are no older than `stale`. A closed runway's wind has no say.
pub type Outlook =
  | closed
  | unknown
  | beyond_limits(recent: Velocity)
  | usable(headwind: Velocity, recent: Velocity)

// The calm-wind runway in light wind, and whether its recent wind is light too. It still has to be
// usable.
pub data Preference { runway: Int, is_recent_light: Bool }

// What a review goes by.
pub data View { outlooks: List<Outlook>, preference: Preference? }
  where if preference is some(calm) { 0 <= calm.runway < outlooks.size }

fn View.prefers(self, runway: Int) -> Bool { @preference?.runway == runway }

// `wait` means that the chosen runway is beyond the limits, and no usable one qualifies yet.
// `no_runway` means that every open one is known to be beyond them.
pub type Advice<Runway> = use(Runway) | wait | no_runway | unavailable

// A rival has to have `margin` more headwind than the chosen runway, for all of `hold`.
pub data Reluctance { margin: Knots, hold: Duration }

pub type Advisor {
  pub readonly reluctance: Reluctance,

  // This is kept while no runway can be advised, so that the same one is taken up again.
  pub readonly chosen: Int? = none,

  // For each runway, when it began to be better than the chosen one. Each has its own time, so two
  // that take turns at being best don't hold each other back.
  pub readonly better_since: List<MonotonicTime?>,
}
  claim if @chosen is some(runway) { 0 <= runway < @better_since.size }

pub fn Advisor.new(runways: Size, reluctance: Reluctance) -> Advisor {
  Advisor { reluctance, better_since: List.filled(runways, none) }
}

// `last_known` is the view as it would be if the sensors that are awaited were still `ok`. It can
// keep a hold running, or put off a change, but it never gets a runway chosen or advised.
pub fn Advisor.review(edit self, view: View, last_known: View, now: MonotonicTime) -> Advice<Int> {
  require view.outlooks.size == @better_since.size
  proved require last_known.fills_in(view)
  spec outlooks = view.outlooks
  spec preferred = view.preference?.runway
  claim @better_since.size == outlooks.size and @reluctance == old @reluctance
  spec before = (old self).outlook_of_choice(outlooks)

  // Only a runway that's known to be within the limits is advised.
  claim if result is :use(runway) { @chosen == runway and outlooks[runway] is :usable(_, _) }
  claim (result is :no_runway)
    == every outlook in outlooks { outlook is :beyond_limits(_) | :closed }

  // A runway is advised if the chosen one is usable, or if a limit rules that out and a usable one
  // has as much recent headwind. The tower waits just when the usable ones are passed over.
  claim if before is :usable(_, _) { result is :use(_) }
  claim if outlooks.any(outlook => can_stand_in(outlook, before)) { result is :use(_) }
  claim (result is :wait)
    == (before is :beyond_limits(_)
      and @chosen == old @chosen
      and outlooks.any(outlook => outlook is :usable(_, _)))

  // A change goes to a runway that's better, and still is in the recent wind. Unless it can stand
  // in, it has been better for the hold.
  claim if old @chosen is not none and @chosen != old @chosen {
    @chosen is some(runway)
      and (old self).is_beaten_by(runway, view)
      and (old self).may_leave_for(runway, view, last_known)
      and (can_stand_in(outlooks[runway], before) or (old self).has_lasted(runway, now))
  }

  // That time is dropped at any review where the runway isn't better, now or as last known, and at
  // every change.
  claim every runway, time in @better_since {
    if time is some(since) {
      @chosen == old @chosen
        and if (old self).is_beaten_by(runway, view) {
          since == ((old @better_since)[runway] else now)
        } else {
          (old self).is_beaten_by(runway, last_known) and since == (old @better_since)[runway]
        }
    }
  }

  // Otherwise it's kept, and only the recent wind holds back a runway that has lasted the hold.
  claim if @chosen == old @chosen {
    every runway in 0..outlooks.size {
      if (old self).is_beaten_by(runway, view) {
        @better_since[runway] is some(since)
          and if (old self).may_leave_for(runway, view, last_known) {
            now - since < @reluctance.hold
          }
      }
    }
  }

  // A late sample doesn't start a hold again.
  claim every runway, time in old @better_since {
    if @chosen == old @chosen and time is not none and (old self).is_beaten_by(runway, last_known) {
      @better_since[runway] == time
    }
  }

  // The first choice is made as soon as every open runway is known and one is usable. Until then,
  // it needs the hold.
  claim if old @chosen is none and not outlooks.has(:unknown) {
    if outlooks.any(outlook => outlook is :usable(_, _)) { result is :use(_) }
  }

  claim if old @chosen is none and outlooks.has(:unknown) and @chosen is some(runway) {
    any lasting, outlook in outlooks {
      outlook is :usable(_, _)
        and (old self).has_lasted(lasting, now)
        and (lasting == runway or preferred == runway)
    }
  }

  // The preferred runway is the first choice, and wins any change that it qualifies for.
  claim if preferred is some(runway) and @chosen != old @chosen {
    if (old self).is_beaten_by(runway, view)
        and (old @chosen is none
          or can_stand_in(outlooks[runway], before)
          or ((old self).has_lasted(runway, now)
            and (old self).may_leave_for(runway, view, last_known))) {
      @chosen == runway
    }
  }

  // The choice only moves to a usable runway, which is then advised.
  claim if @chosen != old @chosen { result is :use(_) }

  for runway in 0..view.outlooks.size {
    if @is_better(runway, view) {
      @better_since[runway] = @better_since[runway] else now
    } else if not @is_better(runway, last_known) {
      @better_since[runway] = none
    }
  }

  if @best_rival(view, last_known, now) is some(runway) {
    @chosen = runway
    @restart_holds()
  }

  @advice(view.outlooks)
}

// Overrules the advisor's own choice. With none, the rules for the first choice apply again.
pub fn Advisor.choose(edit self, runway: Int?) {
  require if runway is some(position) { 0 <= position < @better_since.size }

  @chosen = runway
  @restart_holds()
}

pub fn Advisor.restart_holds(edit self) { @better_since = List.filled(@better_since.size, none) }

// Of the runways that qualify, returns the preferred one, or else the one with most headwind, or
// the first in a tie.
fn Advisor.best_rival(self, view: View, last_known: View, now: MonotonicTime) -> Int? {
  require view.outlooks.size == last_known.outlooks.size == @better_since.size
  claim (result is none)
    == every runway in 0..view.outlooks.size { not @is_due(runway, view, last_known, now) }

  claim if result is some(best) {
    0 <= best < view.outlooks.size and @is_due(best, view, last_known, now)
  }

  claim if view.preference is some(calm) and @is_due(calm.runway, view, last_known, now) {
    result == calm.runway
  }

  var rivals = List<(Int, Velocity)>()
  for runway, outlook in view.outlooks {
    invariant every (rival, _) in rivals {
      0 <= rival < runway and @is_due(rival, view, last_known, now)
    }

    invariant every rival in 0..runway {
      if @is_due(rival, view, last_known, now) { rivals.any(((listed, _)) => listed == rival) }
    }

    if outlook is :usable(headwind, _) and @qualifies(runway, view, last_known, now) {
      rivals.push((runway, headwind))
    }
  }

  rivals.max_by(((runway, headwind)) => (view.prefers(runway), headwind))?.0
}

// Whether that runway may replace the chosen one.
fn Advisor.qualifies(self, runway: Int, view: View, last_known: View, now: MonotonicTime) -> Bool {
  require view.outlooks.size == last_known.outlooks.size == @better_since.size
  require 0 <= runway < @better_since.size
  claim result == @is_due(runway, view, last_known, now)

  @is_better(runway, view)
    and (@is_hold_over(runway, now) or @may_skip_hold(runway, view, now))
    and @passes_recent_wind(runway, view)
    and @passes_recent_wind(runway, last_known)
}

fn Advisor.is_hold_over(self, runway: Int, now: MonotonicTime) -> Bool {
  require 0 <= runway < @better_since.size

  now - (@better_since[runway] else now) >= @reluctance.hold
}

fn Advisor.may_skip_hold(self, runway: Int, view: View, now: MonotonicTime) -> Bool {
  require 0 <= runway < view.outlooks.size == @better_since.size

  chosen = @chosen else return @may_be_first_choice(runway, view, now)

  // One gust rules a runway out for a whole window, though the wind may still favor it. So even the
  // preferred runway isn't taken at once with less recent headwind.
  view.outlooks[chosen] is :beyond_limits(to_match)
    and view.outlooks[runway] is :usable(_, recent)
    and recent >= to_match
}

// The first choice is put off until every open runway is known, or it would go to whichever sensor
// starts first. If a hold ends before that, the preferred runway can still be the one that's
// chosen.
fn Advisor.may_be_first_choice(self, runway: Int, view: View, now: MonotonicTime) -> Bool {
  require view.outlooks.size == @better_since.size

  not view.outlooks.has(:unknown) or (view.prefers(runway) and @is_any_hold_over(view, now))
}

fn Advisor.is_any_hold_over(self, view: View, now: MonotonicTime) -> Bool {
  require view.outlooks.size == @better_since.size

  for runway in 0..view.outlooks.size {
    if @is_better(runway, view) and @is_hold_over(runway, now) { return true }
  }

  false
}

// A strong shift or a deep lull shows in the window's mean long after it has ended. So a usable
// runway is only left for one that's better in the recent wind too.
fn Advisor.passes_recent_wind(self, runway: Int, view: View) -> Bool {
  require 0 <= runway < view.outlooks.size == @better_since.size

  :usable(_, to_beat) = @chosen_outlook(view.outlooks) else return true
  :usable(_, recent) = view.outlooks[runway] else return false
  is_still_calm = view.preference == Preference { runway, is_recent_light: true }
  @is_better(runway, view) and (is_still_calm or recent - to_beat >= @reluctance.margin)
}

fn Advisor.chosen_outlook(self, outlooks: [Outlook]) -> Outlook {
  require outlooks.size == @better_since.size

  if @chosen is some(runway) { outlooks[runway] } else { :unknown }
}

// Whether that runway is better than the chosen one.
fn Advisor.is_better(self, runway: Int, view: View) -> Bool {
  require 0 <= runway < view.outlooks.size == @better_since.size

  if @chosen == runway { return false }
  :usable(rival_headwind, _) = view.outlooks[runway] else return false
  :usable(current_headwind, _) = @chosen_outlook(view.outlooks) else return true
  if view.prefers(runway) { return true }
  view.preference?.runway != @chosen and rival_headwind - current_headwind >= @reluctance.margin
}

fn Advisor.advice(self, outlooks: [Outlook]) -> Advice<Int> {
  require outlooks.size == @better_since.size

  if @chosen is some(runway) and outlooks[runway] is :usable(_, _) { return :use(runway) }
  is_any_usable = outlooks.any(outlook => outlook is :usable(_, _))
  if @chosen_outlook(outlooks) is :beyond_limits(_) and is_any_usable { return :wait }
  if outlooks.all(outlook => outlook is :beyond_limits(_) | :closed) {
    :no_runway
  } else {
    :unavailable
  }
}
