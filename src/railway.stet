// The railway's own settings.
import settings
import tzdata
import zone
import ./days { Day }

pub data Railway { time_zone: zone.Zone }

pub fn Railway.from_settings() -> Railway {
  time_zone = settings.parsed("TIME_ZONE", tzdata.load, "a time zone, such as Europe/London")
  Railway { time_zone: time_zone else zone.Zone.new_utc() }
}

// The settings that main read.
pub fn current() -> Railway { settings.Given<Railway>.get() }

pub fn Railway.day_at(self, now: Moment) -> Day { @time_zone.to_local(now).date.day_number() }
