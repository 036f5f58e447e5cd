// What a manager says about a site.
import ./plan { Plan }
import ./soil { Soil }

// A dig has soil to remove, and a fill needs some.
pub table Kind | label: Str {
  dig          | "Dirt available"
  fill         | "Dirt wanted"
}

pub type SiteName = Text
  where not it.is_blank() and it.char_count() <= 60, "Enter a name of up to 60 characters."

pub type Location = Text
  where not it.is_blank() and it.char_count() <= 120, "Say where it is, in up to 120 characters."

pub type Note = Text where it.char_count() <= 1_000, "Keep this to 1,000 characters."

// A dig's `soil` is what it has. A fill's is only what it would like, since a consultant decides
// what it may take.
pub data Posting { name: SiteName, location: Location, soil: Soil, notes: Note, plan: Plan }
