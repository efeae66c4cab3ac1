// The four rivals. `founders` is how many ants each one has in a new desert.
pub table Colony | title: Str | founders: Size {
  coral          | "Coral"    | 165
  indigo         | "Indigo"   | 115
  saffron        | "Saffron"  | 90
  teal           | "Teal"     | 60
}

pub const colony_count = 4
