// A collector for references that lapse on known dates. It always knows the last day on which each
// object will be reachable, so advancing the calendar frees objects without tracing.

pub module

import ./engine/days

// Either :through(date), which includes that date, or :indefinite.
pub type Expiry = days.Expiry
