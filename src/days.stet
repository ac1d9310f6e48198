// The game's days, which turn at midnight in the server's time zone.
import settings
import time { Date }
import zone { Zone }

pub fn game_zone() -> Frozen<Zone> { settings.Given<Zone>.get() }

pub fn date_at(moment: Moment) -> Date { game_zone().to_local(moment).date }

// Returns the date that's so many days after this moment's.
pub fn date_after(moment: Moment, days: Int) -> Date {
  date_at(moment).plus_days(days) else panic("it isn't the year 9999")
}

pub fn start_of(date: Date) -> Moment { game_zone().start_of_day(date) }

// The midnight that begins a date.
pub data Midnight { date: Date, moment: Moment }

fn midnight_of(date: Date) -> Midnight { Midnight { date, moment: start_of(date) } }

pub fn last_midnight(now: Moment) -> Midnight { midnight_of(date_at(now)) }
pub fn next_midnight(now: Moment) -> Midnight { midnight_of(date_after(now, 1)) }
