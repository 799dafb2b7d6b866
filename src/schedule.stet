// The burns that have been booked, and the fuel that's left after them.
import ./craft { Craft, Kg, Mass }

// A push along the direction of flight, at a time in seconds since the start of 1970.
pub data Burn { at: Int, delta_v_m_s: F64, fuel_kg: Kg } where fuel_kg >= 0

pub data Pair {
  average_km: F64,  // of the revolution that called for it
  first: Burn,
  second: Burn,
  averts_wait_at: Int? = none,  // of an early pair: when a lift would have to wait without it
} where first.at < second.at

pub fn Pair.fuel_kg(self) -> Kg { @first.fuel_kg + @second.fuel_kg }

pub fn Pair.coast_seconds(self) -> Int { @second.at - @first.at }

pub fn Pair.moved_to(self, start: Int) -> Pair {
  Pair {
    ..self,
    first: Burn { ..@first, at: start },
    second: Burn { ..@second, at: start + @coast_seconds() },
  }
}

pub type Schedule {
  pub readonly loaded_kg: Mass,
  pub readonly reserve_kg: Mass,
  pub readonly left_kg: Mass,
  pub readonly pairs: List<Pair> = [],
}
  // The reserve is never touched.
  claim @left_kg >= @reserve_kg
  // The fuel that's left is what was loaded, less what the burns used.
  claim @left_kg == @loaded_kg - @pairs.sum(pair => pair.first.fuel_kg + pair.second.fuel_kg)
  // The burns are in time order, and no two pairs overlap.
  claim every at in 1..@pairs.size { @pairs[at - 1].second.at < @pairs[at].first.at }

pub fn Schedule.new(craft: Craft) -> Schedule {
  Schedule { loaded_kg: craft.fuel_kg, reserve_kg: craft.reserve_kg, left_kg: craft.fuel_kg }
}

pub fn Schedule.usable_kg(self) -> Kg { @left_kg - @reserve_kg }

pub fn Schedule.has_pair_since(self, at: Int) -> Bool {
  @pairs.last() is some(pair) and pair.first.at >= at
}

pub fn Schedule.can_afford(self, pair: Pair) -> Bool {
  claim result == (@left_kg - pair.first.fuel_kg - pair.second.fuel_kg >= @reserve_kg)

  pair.fuel_kg() <= @usable_kg()
}

// Both burns are booked at once, so there's never a first without its second.
pub fn Schedule.book(edit self, pair: Pair) {
  proved require @can_afford(pair)
  proved require if @pairs.last() is some(previous) { previous.second.at < pair.first.at }
  claim identical(@pairs, old @pairs + [pair])
  claim @loaded_kg == old @loaded_kg and @reserve_kg == old @reserve_kg

  @left_kg -= pair.fuel_kg()
  @pairs.push(pair)
}
