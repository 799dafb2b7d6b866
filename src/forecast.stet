// Flies a mission under one case of the atmosphere.
import ./flight { Conditions, Flight }
import ./mission { Case, Mission }

pub data Forecast { case: Case, reentry: Int? = none }

// Forecasts what happens before `end`.
pub fn forecast(mission: Mission, case: Case, end: Int) -> Forecast {
  var flight = launch(mission, case), outlook = Forecast { case }
  while flight.now < end {
    _ = flight.fly_revolution() catch reentered {
      if reentered.at < end { outlook.reentry = reentered.at }
      break
    }
  }

  outlook
}

fn launch(mission: Mission, case: Case) -> Flight {
  craft = mission.craft
  Flight {
    conditions: Conditions {
      air: mission.air,
      density_factor: mission.density_factors.of_case(case),
      drag_area_m2: craft.area_m2 * craft.drag_coefficient,
      reentry_km: mission.reentry_km,
    },
    state: mission.orbit.state(),
    mass_kg: craft.dry_mass_kg + craft.fuel_kg,
    now: mission.start,
  }
}
