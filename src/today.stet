// The date where the agency is. In the American west, UTC's date is tomorrow's by late afternoon.
import settings
import time { Date }
import tzdata
import zone { Zone }

pub fn zone_from_settings() -> Zone {
  settings.parsed("TIME_ZONE", name => tzdata.load(name), "a name such as America/Boise")
    else Zone.new_utc()
}

pub fn date() -> Date { settings.Given<Zone>.get().to_local(Clock.now()).date }
