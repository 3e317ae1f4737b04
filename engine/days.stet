// Expiry dates as callers see them, and as the engine stores them.
import time { Date }

// How long a link lasts or an object is kept. The date itself is included.
pub type Expiry = through(Date) | indefinite

Expiry is Shown {
  fn text(self) -> Text {
    match self {
      :through(date) => "through {date}"
      :indefinite => "indefinitely"
    }
  }
}

// An expiry in four bytes, so that comparing two of them takes one instruction. Every date lies
// between `unreached` and `forever`.
pub type Day = distinct u32

// The day of an object that no chain reaches.
pub const unreached: Day = 0
pub const forever: Day = 0xffff_ffff

// Shifts the earliest Date, in the year 0, to day 1.
const offset = 719_529

// The end of the year 9999.
pub const last_dated = 3_652_425

// A day that stands for a Date.
pub type DatedDay = Day where 1 <= it <= last_dated

pub fn from_date(date: Date) -> DatedDay { Day(date.day_number() + offset) }

pub fn from_expiry(expiry: Expiry) -> Day {
  match expiry {
    :through(date) => from_date(date)
    :indefinite => forever
  }
}

pub fn Day.date(self) -> Date {
  proved require 1 <= self <= last_dated
  claim never panics
  claim from_date(result) == self

  Date.from_day_number(Int(self) - offset)
}

pub fn Day.expiry(self) -> Expiry {
  require 1 <= self <= last_dated or self == forever
  claim from_expiry(result) == self

  if self == forever { :indefinite } else { :through(@date()) }
}

// Whether this expiry is the same as another, or later.
pub spec fn Expiry.lasts(self, until: Expiry) -> Bool {
  match self {
    :indefinite => true
    :through(date) => until is :through(other) and date >= other
  }
}

// Whether a day stands for a date or for "indefinitely".
pub spec fn is_expiry(day: Day) -> Bool { 1 <= day <= last_dated or day == forever }

pub proof fn expiry_is_stored_exactly(expiry: Expiry) {
  claim from_expiry(expiry).expiry() == expiry
}

pub proof fn days_are_in_calendar_order(a: Date, b: Date) {
  claim (from_date(a) < from_date(b)) == ((a.year, a.month, a.day) < (b.year, b.month, b.day))
}

pub proof fn expiries_are_in_order(a: Expiry, b: Expiry) {
  about a.lasts(b)
  claim a.lasts(b) == (from_expiry(a) >= from_expiry(b))
}
