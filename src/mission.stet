// The mission file, and the checks that it has to pass before anything is flown.
import json { Json }
import time
import ./air { Air }
import ./band { Band }
import ./craft { Craft, Positive }
import ./forbidden { Period, Periods }
import ./orbit { Elements, LowAltitude }

pub type Case = thin | normal | dense

// What the table's density is multiplied by.
pub data DensityFactors { thin: Positive = 0.5, dense: Positive = 2.0 }
  where thin <= 1.0 <= dense, "thin must be at most 1, and dense at least 1"

pub fn DensityFactors.of_case(self, case: Case) -> F64 {
  match case {
    :thin => @thin
    :normal => 1.0
    :dense => @dense
  }
}

data Span { from: time.Timestamp, to: time.Timestamp } where from <= to, "ends before it begins"

data File is Json {
  start: time.Timestamp,
  orbit: Elements,
  craft: Craft,
  band: Band,
  forbidden: List<Span> = [],
  air: List<air.Row>,
  density_factors: DensityFactors = DensityFactors {},
  reentry_km: LowAltitude = 120.0,
}

pub data Mission {
  start: Int,  // in seconds since the start of 1970
  orbit: Elements,
  craft: Craft,
  band: Band,
  forbidden: Periods,
  air: Air,
  density_factors: DensityFactors,
  reentry_km: F64,
  lifts_ahead: Bool = false,  // The command line sets this, and not the file.
}

const standard_top_km = 1000.0  // where standard tables of the air end

pub data Invalid { why: Text }

pub fn parse(source: [u8]) -> Mission {
  // The table covers the band, and the starting orbit as far up as standard tables go.
  claim if succeeds {
    Mission { air: table, orbit, band, reentry_km, .. } = result
    table.bottom_km() <= reentry_km
      and table.top_km() >= orbit.perigee_km
      and table.top_km() >= band.ceiling_km
      and (table.top_km() >= orbit.apogee_km or table.top_km() >= 1000.0)
  }

  file = json.decode_strict<File>(source) catch e { fail Invalid { why: "{e}" } }
  table = Air.new(file.air) catch e { fail Invalid { why: "the air table {e}" } }
  if min(file.orbit.perigee_km, file.band.floor_km) <= file.reentry_km {
    fail Invalid { why: "the perigee and the band must be above {file.reentry_km} km (reentry_km)" }
  }

  // The air between these decides the dates, and a guess at it could move them by months.
  lowest = file.reentry_km
  highest = max(
    max(file.orbit.perigee_km, file.band.ceiling_km),
    min(file.orbit.apogee_km, standard_top_km),
  )
  if table.bottom_km() > lowest or table.top_km() < highest {
    fail Invalid { why: "the air table must reach from {lowest} km (reentry_km) to {highest} km" }
  }

  periods = file.forbidden.map(span => Period { from: seconds(span.from), to: seconds(span.to) })
  Mission {
    start: seconds(file.start),
    orbit: file.orbit,
    craft: file.craft,
    band: file.band,
    forbidden: Periods(periods),
    air: table,
    density_factors: file.density_factors,
    reentry_km: file.reentry_km,
  }
}

// Rounds down. Burns fall on whole seconds, so that never frees one that a period forbids.
fn seconds(timestamp: time.Timestamp) -> Int { timestamp.moment().seconds() }
