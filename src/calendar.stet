// The island's dates, and its breeding seasons.
import error
import time { Date }
import zone

// New Zealand's clocks, which are up to 13 hours ahead of UTC.
const island_rule: Str = "NZST-12NZDT,M9.5.0,M4.1.0/3"

// Birds weren't given numbered bands before this, so an earlier year is a slip.
const first_year = 1900

fn island_date(now: Moment) -> Date {
  island = zone.parse_posix(island_rule) else panic("the island's rule is valid")
  island.to_local(now).date
}

// A record is of something that has happened. One from the future would keep a bird alive.
pub fn check_past(date: Date) {
  if date.year < first_year or date > island_date(Clock.now()) {
    fail error.with_field(error.bad_request("The date must be from {first_year} to today."), "date")
  }
}

// A season runs from 1 July to 30 June, and is named for the year in which it begins.
pub type Season = Int

pub const first_month = 7

pub fn season_of(date: Date) -> Season {
  // The other claims about seasons call this function too, so they'd share a slip in it.
  claim (date.year == result and date.month >= 7) or (date.year == result + 1 and date.month <= 6)

  if date.month >= first_month { date.year } else { date.year - 1 }
}

pub fn check_begun(season: Season) {
  if season > season_of(island_date(Clock.now())) {
    fail error.with_field(error.bad_request("That season hasn't begun."), "season")
  }
}
