// The classes that soil is posted and approved under.
pub table Soil | label: Str        | description: Str {
  topsoil      | "Topsoil"         | "The fertile top layer, for landscaping"
  clay         | "Clay"            | "Cohesive subsoil, for banks and linings"
  sand         | "Sand and gravel" | "Granular and free-draining"
  silt         | "River silt"      | "Fine, wet dredgings and flood deposits"
  rock         | "Crushed rock"    | "Quarried or broken natural stone"
  made_ground  | "Made ground"     | "Mixed soil and rubble from built land"
}
