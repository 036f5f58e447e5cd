// Every site shares the server's calendar, which the setting TZ chooses.
import time { Date }
import server/backend { ServerZone }

pub fn today_in(zone: ServerZone, now: Moment) -> Date { zone.to_local(now).date }
