// Lets a test spell out a mission, run the real main on it, and compare the report with one in
// test/golden. Whatever a test leaves out is as in examples/imager.json.
//
// These types check nothing, unlike the program's own, so they can hold a mission that's refused.
import json { Json }
import server/scenarios { CommandResult, run_command }
import ./craft { Kg }
import ./main

pub data MissionFile is Json {
  start: Text = "2027-03-01T00:00:00Z",
  orbit: Orbit,
  band: Band,
  craft: Craft,
  forbidden: List<Period>,
  air: List<Row> = example_air,
  density_factors: DensityFactors? = none,
  reentry_km: F64? = none,
}

pub data Orbit is Json {
  perigee_km: F64,
  apogee_km: F64,
  inclination_deg: F64,
  ascending_node_deg: F64? = none,
  argument_of_perigee_deg: F64? = none,
  true_anomaly_deg: F64? = none,
}

pub data Band is Json { floor_km: F64, ceiling_km: F64, aim_km: F64? = none }

pub data Craft is Json {
  fuel_kg: Kg,
  reserve_kg: Kg,
  dry_mass_kg: Kg = 150,
  area_m2: F64 = 1.5,
  specific_impulse_s: F64 = 220.0,
  drag_coefficient: F64? = none,
}

pub data Period is Json { from: Text, to: Text }
pub data Row is Json { height_km: F64, kg_per_m3: F64 }
pub data DensityFactors is Json { thin: F64, dense: F64 }

pub const example_air: List<Row> = [
  Row { height_km: 120.0, kg_per_m3: 2.438e-8 },
  Row { height_km: 150.0, kg_per_m3: 2.070e-9 },
  Row { height_km: 200.0, kg_per_m3: 2.789e-10 },
  Row { height_km: 250.0, kg_per_m3: 7.248e-11 },
  Row { height_km: 300.0, kg_per_m3: 2.418e-11 },
  Row { height_km: 350.0, kg_per_m3: 9.518e-12 },
  Row { height_km: 400.0, kg_per_m3: 3.725e-12 },
  Row { height_km: 500.0, kg_per_m3: 6.967e-13 },
  Row { height_km: 600.0, kg_per_m3: 1.454e-13 },
  Row { height_km: 800.0, kg_per_m3: 1.170e-14 },
  Row { height_km: 1000.0, kg_per_m3: 3.019e-15 },
]

pub fn MissionFile.run(self, options: Str) -> CommandResult { run_on(json.encode(self), options) }

// Gives main a mission on standard input, on a simulated machine.
pub fn run_on(input: [u8], options: Str) -> CommandResult {
  var result = CommandResult {}
  scenarios.run(main.main, autostart: false, () => result = run_command("- {options}", input))
  result
}

const golden = embed "../test/golden/"

pub fn printing(file: Str) -> CommandResult {
  (_, report) = golden.first_where(((name, _)) => name == file) else panic("there's no such file")
  CommandResult { stdout: report.utf8_lossy() }
}
