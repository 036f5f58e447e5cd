// A site as it's saved.
import time { Date }
import server/store
import ../share/posting { Kind, Location, Note, Posting, SiteName }
import ../share/soil { Soil }
import ./diary { Diary, Limits }

pub data Site {
  manager_id: Text,
  kind: Kind,
  name: SiteName,
  location: Location,
  soil: Soil,
  notes: Note,
  diary: Diary,
  is_listed: Bool = true,
}

pub fn Site.new(manager_id: Str, kind: Kind, posting: Posting) -> Site {
  Posting { name, location, soil, notes, plan } = posting
  Site { manager_id, kind, name, location, soil, notes, diary: Diary { limits: Limits { plan } } }
}

pub fn Site.posting(self) -> Posting {
  Posting { name: @name, location: @location, soil: @soil, notes: @notes, plan: @diary.limits.plan }
}

// `listed_until` has each listed site's last day, so the board needn't read the sites that are
// over.
pub data SiteIndexes { manager: store.Index<Text>, listed_until: store.Index<Date> }

pub SiteIndexes is store.Indexes<Text, Site> {
  fn add_keys(edit self, _id: Text, site: Site) {
    @manager.add(site.manager_id)
    if site.is_listed { @listed_until.add(site.diary.limits.plan.last_day) }
  }
}
