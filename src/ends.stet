// When approvals run out. An end is a `Moment?`, where none means never.
import error

pub fn is_before(time: Moment, end: Moment?) -> Bool {
  if end is some(last) { time < last } else { true }
}

pub fn earliest(ends: [Moment?]) -> Moment? {
  claim every time: Moment {
    is_before(time, result) == every end in ends { is_before(time, end) }
  }

  ends.filter_map(end => end).min()
}

// When a customer agreed, and until when.
pub data Period { given_at: Moment, expires_at: Moment? }

// Returns the period for a customer who asks at `now` for the end `wanted`.
pub fn period_for(wanted: Moment?, now: Moment) -> Period {
  if not is_before(now, wanted) {
    fail error.new(422, "expires_at has to be in the future.", code: "already_past")
  }

  Period { given_at: now, expires_at: wanted }
}
