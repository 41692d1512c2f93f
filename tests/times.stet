// The moments and periods that tests and counted stories are written in.

import rankings { Period }

// The two ends of time. They're worked out here, so that they don't depend on the package's.
pub const first_moment = Moment.epoch() - (1 << 59) * 1us
pub const last_moment = Moment.epoch() + (1 << 59) * 1us
pub const all_time = Period { from: first_moment, until: last_moment }

expect first_moment - 1us == first_moment and last_moment + 1us == last_moment
expect all_time.length().micros() == 1 << 60

pub fn hour(n: Int) -> Moment { Moment.epoch() + n * 1h }

pub fn hours(from: Int, until: Int) -> Period { Period { from: hour(from), until: hour(until) } }
