// A site as it's saved.
import time { Date }
import ../share/posting { Kind, Location, Note, Posting, SiteName }
import ../share/soil { Soil }
import ./diary { Diary, Limits }

pub data Site {
  manager_id: Text,
  kind: Kind,
  name: SiteName,
  location: Location,
  soil: Soil,
  notes: Note,
  diary: Diary,
  is_listed: Bool = true,
}

pub fn Site.new(manager_id: Str, kind: Kind, posting: Posting) -> Site {
  Posting { name, location, soil, notes, plan } = posting
  Site { manager_id, kind, name, location, soil, notes, diary: Diary { limits: Limits { plan } } }
}

pub fn Site.posting(self) -> Posting {
  Posting { name: @name, location: @location, soil: @soil, notes: @notes, plan: @diary.limits.plan }
}

// Whether it's looking for matches.
pub fn Site.is_on_board(self, today: Date) -> Bool {
  @is_listed and today < @diary.limits.plan.last_day
}
