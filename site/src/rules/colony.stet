// The four rivals. `workers` is how many ants each one has.
pub table Colony | title: Str | workers: Size {
  coral          | "Coral"    | 210
  indigo         | "Indigo"   | 140
  saffron        | "Saffron"  | 110
  teal           | "Teal"     | 80
}

pub const colony_count = 4
