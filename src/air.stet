// The planner's table of air density by height, and the density between its rows.

pub type Height = F64 where 0.0 <= it <= 100_000.0, "must be 0 to 100000"
pub type Density = F64 where 0.0 < it <= 1000.0, "must be over 0, and at most 1000"

pub data Row { height_km: Height, kg_per_m3: Density }

pub type TableError = too_few_rows | repeated_height(F64) | denser_above(F64)

pub TableError is Shown {
  fn text(self) -> LogLine {
    match self {
      :too_few_rows => "needs at least two rows"
      :repeated_height(km) => "has two rows for {km} km"
      :denser_above(km) => "is denser at {km} km than below it"
    }
  }
}

type Level { height_km: Height, log_density: F64 }

pub type Air {
  levels: List<Level>,  // in order of rising height
  fall_per_km: F64,     // of the density's logarithm, above the table
} where levels.size >= 2

// The rows may come in any order.
pub fn Air.new(rows: [Row]) -> Air {
  rising = rows.sorted_by(row => row.height_km)
  if rising.size < 2 { fail TableError.too_few_rows }
  for at in 1..rising.size {
    (below, above) = (rising[at - 1], rising[at])
    if above.height_km == below.height_km { fail TableError.repeated_height(above.height_km) }
    if above.kg_per_m3 > below.kg_per_m3 { fail TableError.denser_above(above.height_km) }
  }

  // Between close rows, the fall may be nothing but rounding, so it's taken over a whole halving.
  top = rising[rising.size - 1]
  lower = rising.last_where(row => row.kg_per_m3 >= 2.0 * top.kg_per_m3) else rising[0]
  Air {
    levels: rising.map(row => Level { height_km: row.height_km, log_density: row.kg_per_m3.ln() }),
    fall_per_km: (lower.kg_per_m3.ln() - top.kg_per_m3.ln()) / (top.height_km - lower.height_km),
  }
}

pub fn Air.bottom_km(self) -> F64 { @levels[0].height_km }
pub fn Air.top_km(self) -> F64 { @levels[@levels.size - 1].height_km }

// Returns the density in kg/m³. It falls exponentially from each row to the next, and goes on
// falling above the table as it did over its last halving. Only the last step of a reentry goes
// below the table, and gets the lowest row's density.
pub fn Air.density(self, altitude_km: F64) -> F64 {
  reached = @levels.partition_point(level => level.height_km < altitude_km)
  if reached == 0 { return @levels[0].log_density.exp() }

  below = @levels[reached - 1]
  above = @levels.get(reached)
    else return (below.log_density - @fall_per_km * (altitude_km - below.height_km)).exp()

  share = (altitude_km - below.height_km) / (above.height_km - below.height_km)
  (below.log_density + share * (above.log_density - below.log_density)).exp()
}
