fn two_kg_above_the_reserve() -> Schedule {
  Schedule(Craft {
    dry_mass_kg: 100,
    fuel_kg: 3,
    reserve_kg: 1,
    area_m2: 1.0,
    specific_impulse_s: 220.0,
  })
}

fn pair_of(at: Int, first_kg: Kg, second_kg: Kg) -> Pair {
  Pair {
    average_km: 390.0,
    first: Burn { at, delta_v_m_s: 1.0, fuel_kg: first_kg },
    second: Burn { at: at + 2700, delta_v_m_s: 1.0, fuel_kg: second_kg },
  }
}

test "a pair may use every milligram above the reserve, and no more" {
  schedule = two_kg_above_the_reserve()
  expect schedule.can_afford(pair_of(0, 1, 1))
  expect not schedule.can_afford(pair_of(0, 1, 1.000001))
}

test "fuel for the first burn alone isn't enough" {
  var schedule = two_kg_above_the_reserve()
  schedule.book(pair_of(0, 0.6, 0.6))
  expect schedule.left_kg == 1.8 and schedule.usable_kg() == 0.8
  expect not schedule.can_afford(pair_of(9000, 0.6, 0.6))
}
