// Every site shares the server's calendar, which the setting TZ chooses.
import time { Date }
import server/backend { ServerZone }

pub fn today_in(zone: ServerZone, now: Moment) -> Date {
  // The day turns when the zone's clocks show midnight.
  claim if time.min_millis <= now.ms() <= time.max_millis {
    result == time.date(now + 1s * zone.offset_at(now).seconds)
  }

  zone.to_local(now).date
}
