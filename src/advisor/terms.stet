// The terms that the advisor's claims use. They call none of the code that they judge.
part of advisor

// It differs from the present at most in knowing more of the runways.
pub spec fn View.fills_in(self, present: View) -> Bool {
  @outlooks.size == present.outlooks.size and every runway, outlook in present.outlooks {
    outlook is :unknown or @outlooks[runway] == outlook
  }
}

spec fn Advisor.outlook_of_choice(self, outlooks: [Outlook]) -> Outlook {
  outlooks.get(@chosen else -1) else :unknown
}

// Headwind doesn't count between the preferred runway and another.
pub spec fn Advisor.is_beaten_by(self, rival: Int, view: View) -> Bool {
  outlooks = view.outlooks
  preferred = view.preference?.runway
  @chosen != rival
    and outlooks[rival] is :usable(more, _)
    and if @outlook_of_choice(outlooks) is :usable(less, _) {
      preferred == rival or (preferred != @chosen and more >= less + @reluctance.margin)
    }
}

// Only against a usable runway does the recent wind have to show the margin too, or be light.
pub spec fn Advisor.is_still_beaten_by(self, rival: Int, view: View) -> Bool {
  View { outlooks, preference } = view
  outlooks[rival] is :usable(_, more)
    and if @outlook_of_choice(outlooks) is :usable(_, less) {
      (preference is some(calm) and calm.runway == rival and calm.is_recent_light)
        or more >= less + @reluctance.margin
    }
}

// If the chosen runway was usable when it was last known, the rival has to beat that too.
spec fn Advisor.may_leave_for(self, rival: Int, view: View, last_known: View) -> Bool {
  @is_still_beaten_by(rival, view)
    and if @outlook_of_choice(last_known.outlooks) is :usable(_, _) {
      @is_beaten_by(rival, last_known) and @is_still_beaten_by(rival, last_known)
    }
}

spec fn Advisor.has_lasted(self, rival: Int, now: MonotonicTime) -> Bool {
  now - (@better_since[rival] else now) >= @reluctance.hold
}

spec fn can_stand_in(rival: Outlook, current: Outlook) -> Bool {
  rival is :usable(_, more) and current is :beyond_limits(less) and more >= less
}

// It qualifies to replace the chosen runway.
spec fn Advisor.is_due(self, rival: Int, view: View, last_known: View, now: MonotonicTime) -> Bool {
  outlooks = view.outlooks
  is_timely = if @chosen is some(chosen) {
    @has_lasted(rival, now) or can_stand_in(outlooks[rival], outlooks[chosen])
  } else {
    not outlooks.has(:unknown) or any lasting, outlook in outlooks {
      outlook is :usable(_, _)
        and @has_lasted(lasting, now)
        and (lasting == rival or view.preference?.runway == rival)
    }
  }

  @is_beaten_by(rival, view) and is_timely and @may_leave_for(rival, view, last_known)
}
