// Which days a survey may be dated. The proofs in meanings.stet rely on the upper limit.
import time { Date }

// `today` is in UTC, so it may already be tomorrow on the reef.
pub fn is_possible(day: Date, today: Date) -> Bool {
  day.year >= 1800 and time.days_between(today, day) <= 1
}
