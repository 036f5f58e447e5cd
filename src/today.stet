// Every site shares the server's calendar, which the setting TZ chooses.
import time { Date }
import server/backend { ServerZone }
import server/store

pub fn today_in(zone: ServerZone, now: Moment) -> Date {
  // The day turns when the zone's clocks show midnight.
  claim if time.min_millis <= now.ms() <= time.max_millis {
    result == time.date(now + 1s * zone.offset_at(now).seconds)
  }

  zone.to_local(now).date
}

// The sites' date at one moment. The store's rules are told the time of a write but not the time
// zone, so a write that depends on the day saves one of these for them. Only `new` can make one.
pub type DateStamp { at: Moment, date: Date }

pub DateStamp is store.Row

pub fn DateStamp.new(zone: ServerZone, now: Moment) -> DateStamp {
  claim every moment: Moment {
    result.date_at(moment) == if moment == now { some(today_in(zone, now)) } else { none }
  }

  DateStamp { at: now, date: today_in(zone, now) }
}

// An earlier write's stamp says nothing about today, so it gives none.
pub fn DateStamp.date_at(self, now: Moment) -> Date? {
  if @at == now { @date } else { none }
}
