// The craft, as the planner describes it.

// Masses are exact to the milligram, so that the fuel adds up.
pub type Kg = Decimal(6)
pub type Mass = Kg where 0 <= it <= 1_000_000_000, "must be 0 to 1e9"
pub type DryMass = Kg where 0 < it <= 1_000_000_000, "must be over 0, and at most 1e9"

// The upper end is far beyond any craft, and keeps products of these finite.
pub type Positive = F64 where 0.0 < it <= 1e9, "must be over 0, and at most 1e9"

pub data Craft {
  dry_mass_kg: DryMass,
  fuel_kg: Mass,  // including the reserve
  reserve_kg: Mass,
  area_m2: Positive,
  drag_coefficient: Positive = 2.2,
  specific_impulse_s: Positive,
} where reserve_kg <= fuel_kg, "reserve_kg is more than fuel_kg"
