// The railway's own settings.
import settings
import tzdata
import zone
import ./days { Day }
import ./notice { Promise, Weeks }

pub data Railway { time_zone: zone.Zone, notice_weeks: Weeks }

pub fn Railway.from_settings() -> Railway {
  time_zone = settings.parsed("TIME_ZONE", tzdata.load, "a time zone, such as Europe/London")
  notice_weeks = settings.int("NOTICE_WEEKS", 0, 520) else 12
  Railway { time_zone: time_zone else zone.Zone.new_utc(), notice_weeks }
}

// The settings that main read.
pub fn current() -> Railway { settings.Given<Railway>.get() }

pub fn Railway.day_at(self, now: Moment) -> Day { @time_zone.to_local(now).date.day_number() }

pub fn Railway.promise_at(self, now: Moment) -> Promise {
  Promise { weeks: @notice_weeks, today: @day_at(now) }
}
