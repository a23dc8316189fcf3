// When approvals run out. An end is a `Moment?`, where none means never.
import error

pub fn is_before(time: Moment, end: Moment?) -> Bool {
  if end is some(last) { time < last } else { true }
}

pub fn earlier(one: Moment?, other: Moment?) -> Moment? {
  min(one else return other, other else return one)
}

pub fn earliest(ends: [Moment?]) -> Moment? {
  claim every time: Moment {
    is_before(time, result) == every end in ends { is_before(time, end) }
  }

  claim every end in ends { earlier(end, result) == result }

  var first: Moment? = none
  for end in ends { first = earlier(first, end) }
  first
}

// When a customer agreed, and until when.
pub data Period { given_at: Moment, expires_at: Moment? }

// The longest that the bank lets a customer agree for.
pub type Term = unlimited | at_most(Duration)

// Returns the period for a customer who asks at `now` for the end `wanted`.
pub fn period_for(wanted: Moment?, now: Moment, term: Term) -> Period {
  // An end is refused just if it isn't in the future, or is beyond the term.
  claim fails
    == (wanted is some(asked)
      and (asked <= now or (term is :at_most(limit) and asked > now + limit)))
  claim if succeeds {
    result.given_at == now
      and result.expires_at
        == if wanted is none and term is :at_most(limit) { now + limit } else { wanted }
  }

  // With a term, nothing lasts for ever.
  claim if succeeds and term is :at_most(limit) {
    result.expires_at is some(given) and given <= now + limit
  }

  if not is_before(now, wanted) {
    fail error.new(422, "expires_at has to be in the future.", code: "already_past")
  }

  :at_most(longest) = term else return Period { given_at: now, expires_at: wanted }
  end = wanted else (now + longest)
  if end > now + longest {
    fail error.new(422, "expires_at is later than the bank allows.", code: "too_long")
  }

  Period { given_at: now, expires_at: end }
}
