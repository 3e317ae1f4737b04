// Expiry dates as callers see them, and as the engine stores them.
import time { Date }

// How long a link lasts or an object is kept. An earlier date is less than a later one, and every
// date is less than indefinite. It's a record because a variant can't be ordered.
pub type Expiry { day: Day } where 1 <= day <= last_dated or day == forever

Expiry is Ordered

// The date itself is included.
pub fn Expiry.through(date: Date) -> Expiry {
  claim never panics
  claim result.date() == date

  Expiry { day: from_date(date) }
}

pub fn Expiry.indefinite() -> Expiry {
  claim never panics
  claim result.date() is none

  Expiry { day: forever }
}

// Returns the last date that's included, or none if the expiry is indefinite.
pub fn Expiry.date(self) -> Date? {
  claim never panics

  if @day == forever { none } else { @day.date() }
}

Expiry is Shown {
  fn text(self) -> Text {
    if @date() is some(date) { "through {date}" } else { "indefinitely" }
  }
}

// An expiry in four bytes, so that comparing two of them takes one instruction. Every date lies
// between `unreached` and `forever`.
pub type Day = distinct u32

// The day of an object that no chain reaches.
pub const unreached: Day = 0
pub const forever: Day = 0xffff_ffff

// Shifts the earliest Date, in the year 0, to day 1.
const offset = 719_529

// The end of the year 9999.
pub const last_dated = 3_652_425

// A day that stands for a Date.
pub type DatedDay = Day where 1 <= it <= last_dated

pub fn from_date(date: Date) -> DatedDay { Day(date.day_number() + offset) }

pub fn from_expiry(expiry: Expiry) -> Day { expiry.day }

pub fn Day.date(self) -> Date {
  proved require 1 <= self <= last_dated
  claim never panics
  claim from_date(result) == self

  Date.from_day_number(Int(self) - offset)
}

pub fn Day.expiry(self) -> Expiry {
  require 1 <= self <= last_dated or self == forever
  claim from_expiry(result) == self

  Expiry { day: self }
}

// Whether this expiry is the same as another, or later.
pub spec fn Expiry.lasts(self, until: Expiry) -> Bool {
  date = @date() else return true
  until.date() is some(other) and date >= other
}

// Whether a day stands for a date or for "indefinitely".
pub spec fn is_expiry(day: Day) -> Bool { 1 <= day <= last_dated or day == forever }

pub proof fn expiry_is_stored_exactly(expiry: Expiry) {
  claim from_expiry(expiry).expiry() == expiry
}

pub proof fn days_are_in_calendar_order(a: Date, b: Date) {
  claim (from_date(a) < from_date(b)) == ((a.year, a.month, a.day) < (b.year, b.month, b.day))
}

pub proof fn expiries_are_in_order(a: Expiry, b: Expiry) {
  about a.lasts(b)
  claim a.lasts(b) == (from_expiry(a) >= from_expiry(b))
  claim a.lasts(b) == (a >= b)
}
