// The four rivals. `workers` is how many ants each one has.
pub table Colony | title: Str | workers: Size {
  coral          | "Coral"    | 165
  indigo         | "Indigo"   | 115
  saffron        | "Saffron"  | 90
  teal           | "Teal"     | 60
}

pub const colony_count = 4
