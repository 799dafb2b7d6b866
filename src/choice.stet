// Chooses the pair that a due lift gets.
//
// The air goes on pulling the orbit down while a pair waits and is flown, and a transfer is only
// exact for circles. So where a pair lands is only known by flying it, on a copy of the flight.
import ./craft { Kg }
import ./flight { Flight, Revolution, after_pair, after_revolution }
import ./forbidden { earliest_start, is_allowed }
import ./lift { Departure, cost_kg, spare_kg }
import ./mission { Mission }
import ./schedule { Pair }

// How long a planned pair may wait for a forbidden period. After a longer wait, it's planned again
// from a newer average. This is longer than any low orbit's revolution, so no allowed second is
// passed over.
const longest_wait_seconds = 3 * 3600

// How many times the search for a larger pair halves its range. That takes 1,000 km down to 1 mm.
const most_halvings = 30

const shrink_margin_km = 0.01  // how far under the aim a shrunken pair should land

// A flight, and the revolution that it has just ended too low.
pub data DueLift { mission: read Mission, headroom_km: F64, revolution: Revolution, flight: Flight }

pub type Choice =
  | fly(Pair)
  | no_start                    // Forbidden periods leave none in the next three hours.
  | out_of_fuel(needed_kg: Kg)  // The usual pair needs this much.

// A due lift gets the usual pair, resized if that would miss the band, or else a last pair.
pub fn DueLift.choice(self) -> Choice {
  claim is_right_choice(self, result)
  claim if result is :fly(pair) { is_paid_for(self, pair) and is_timely(self, pair) }

  departure = @departure()
  match departure.affordable() {
    :usual(planned) => {
      usual = @when_allowed(planned) else return :no_start
      :fly(@resized_pair(usual) else usual)
    }
    :last(planned) => :fly(@when_allowed(planned) else return :no_start)
    :neither => :out_of_fuel(departure.usual_pair().fuel_kg())
  }
}

// Returns a larger or shrunken pair that lands in the band, if the usual one would miss it. Returns
// none if there's no need, or if none is found that can be paid for and flown.
fn DueLift.resized_pair(self, usual: Pair) -> Pair? {
  proved require @flight.now <= usual.first.at
  claim if result is some(pair) { is_paid_for(self, pair) and may_replace(self, usual, pair) }
  claim if result is some(pair) { is_timely(self, pair) }

  band = @departure().band
  landing = @landing(usual)
  match landing {
    :comes_down => @larger_pair(landing, band.middle_km() - @flight.conditions.reentry_km)
    :under(km) => @larger_pair(landing, (band.aim_km else band.middle_km()) - km)
    :in_band => none
    :over(km) => @shrunken_pair(km - try band.aim_km)
  }
}

// Searches by halving. The first try goes `lack_km` higher than the usual pair.
fn DueLift.larger_pair(self, usual: Landing, lack_km: F64) -> Pair? {
  claim if result is some(pair) { is_paid_for(self, pair) and reaches_band(self, pair) }
  claim if result is some(pair) { is_timely(self, pair) }

  usual_radius_km = @departure().usual_radius_km()
  var too_little_km = 0.0, too_much_km = 2.0 * lack_km
  for _ in 0..most_halvings {
    extra_km = (too_little_km + too_much_km) / 2.0
    pair = @allowed_pair_to(usual_radius_km + extra_km) else {
      too_much_km = extra_km
      continue
    }

    tried = @landing(pair)
    if tried is :in_band { return pair }
    if is_too_small(usual, tried) { too_little_km = extra_km } else { too_much_km = extra_km }
  }

  none
}

// If the usual pair gets to its second burn, a larger one that doesn't has waited too long.
table is_too_small(usual: Landing, tried: Landing) -> Bool {
  _           | :under(_)   => true
  :comes_down | :comes_down => true
  _           | _           => false
}

// Makes one try, which takes off the `excess_km` by which the usual pair would pass the aim.
fn DueLift.shrunken_pair(self, excess_km: F64) -> Pair? {
  departure = @departure()
  radius_km = departure.usual_radius_km() - (excess_km + shrink_margin_km)
  if not (radius_km > departure.from_radius_km()) { return none }

  pair = try @allowed_pair_to(radius_km)
  if @landing(pair) is :in_band { pair } else { none }
}

// Where a pair leaves the next average, against the lowered band.
type Landing =
  | comes_down  // The craft reenters before the second burn.
  | under(F64)
  | in_band
  | over(F64)

fn DueLift.landing(self, pair: Pair) -> Landing {
  proved require @flight.now <= pair.first.at

  var trial = after_pair(@flight, pair) else return :comes_down

  // A craft that comes down in the next revolution counts as being at the reentry altitude.
  km = trial.fly_revolution().average_km catch _ { @flight.conditions.reentry_km }
  band = @departure().band
  if km < band.floor_km { :under(km) } else if km <= band.ceiling_km { :in_band } else { :over(km) }
}

// Returns the pair to a circle of this radius, if it has a start and can be paid for.
fn DueLift.allowed_pair_to(self, radius_km: F64) -> Pair? {
  departure = @departure()
  pair = try @when_allowed(departure.pair_to(radius_km))
  if departure.can_afford(pair) { pair } else { none }
}

// Puts a pair off until neither burn is forbidden. Returns none if that's too long a wait.
fn DueLift.when_allowed(self, pair: Pair) -> Pair? {
  (soonest, latest) = (pair.first.at, pair.first.at + longest_wait_seconds)
  pair.moved_to(try earliest_start(@mission.forbidden, soonest, latest, pair.coast_seconds()))
}

fn DueLift.departure(self) -> Departure { Departure(@mission, @headroom_km, @revolution, @flight) }

// What the claims mean.

// The usual pair or the last pair is put off to its first allowed second. Only the usual one may be
// replaced.
spec fn is_right_choice(lift: DueLift, choice: Choice) -> Bool {
  DueLift { mission, headroom_km, revolution, flight } = lift
  departure = Departure(mission, headroom_km, revolution, flight)
  needed_kg = cost_kg(departure.usual_pair())
  planned = departure.affordable().pair() else return choice is :out_of_fuel(kg) and kg == needed_kg
  pair = at_first_allowed_second(mission, flight.now, planned) else return choice is :no_start
  choice is :fly(flown)
    and (identical(flown, pair)
      or (needed_kg <= spare_kg(departure) and may_replace(lift, pair, flown)))
}

spec fn is_paid_for(lift: DueLift, pair: Pair) -> Bool {
  DueLift { mission, headroom_km, revolution, flight } = lift
  cost_kg(pair) <= spare_kg(Departure(mission, headroom_km, revolution, flight))
}

// The pair is for this revolution, doesn't start before it ends, and has no forbidden burn.
spec fn is_timely(lift: DueLift, pair: Pair) -> Bool {
  pair.average_km == lift.revolution.average_km
    and pair.averts_wait_at is none
    and lift.flight.now <= pair.first.at
    and is_allowed(lift.mission.forbidden, pair.first.at)
    and is_allowed(lift.mission.forbidden, pair.second.at)
}

// The usual pair only gives way if it would come down, leave the orbit too low or, with an aim,
// take it too high.
pub spec fn may_replace(lift: DueLift, usual: Pair, flown: Pair) -> Bool {
  (band, headroom_km) = (lift.mission.band, lift.headroom_km)
  is_needed = match landing_km(lift.flight, usual) {
    none => true
    some(km) => km < band.lowered(headroom_km).floor_km
      or (band.aim_km is not none and km > band.ceiling_km - headroom_km)
  }

  is_needed and reaches_band(lift, flown)
}

// The pair is a transfer that starts at its own first allowed second, and puts the next average in
// the band.
spec fn reaches_band(lift: DueLift, flown: Pair) -> Bool {
  DueLift { mission, headroom_km, revolution, flight } = lift
  band = mission.band
  is_enough = landing_km(flight, flown) is some(km)
    and band.lowered(headroom_km).floor_km <= km <= band.ceiling_km - headroom_km
  departure = Departure(mission, headroom_km, revolution, flight)
  is_enough and any radius_km: F64 {
    identical(
      at_first_allowed_second(mission, flight.now, departure.pair_to(radius_km)),
      some(flown),
    )
  }
}

// The next average after a pair, or the reentry altitude if the craft comes down first.
spec fn landing_km(flight: Flight, pair: Pair) -> F64? {
  if pair.first.at < flight.now { return none }
  lifted = try after_pair(flight, pair)
  (revolution, _) = after_revolution(lifted) else return flight.conditions.reentry_km
  revolution.average_km
}

pub fn at_first_allowed_second(mission: Mission, now: Int, lift: Pair) -> Pair? {
  lift.moved_to(try earliest_start(mission.forbidden, now, now + 3 * 3600, lift.coast_seconds()))
}
