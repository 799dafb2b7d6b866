// Keeps track of the lifts that don't get their pair at once, or at all.
part of forecast

// It starts as a revolution ends whose lift has to wait, and lasts until the next pair or the end
// of the upkeep.
pub data Wait { from: Int, lowest_km: F64 }

// Adds the revolution to the wait that's going on, or starts one if its lift has to wait.
fn Forecast.track_waits(edit self, mission: Mission, revolution: Revolution, flight: Flight) {
  if edit @waits.last() is some(wait) and not @schedule.has_pair_since(wait.from) {
    wait.lowest_km = min(wait.lowest_km, revolution.average_km)
  } else if has_to_wait(mission, @headroom_km, revolution, flight) {
    @waits.push(Wait { from: flight.now, lowest_km: revolution.average_km })
  }
}

// A lift is unmet from when it falls due until a pair is listed or the fuel runs out. This comes
// after the departure's own pair has been booked, if it has one.
fn Forecast.track_unmet(edit self, departure: Departure) {
  if @unmet_from is none and not departure.is_due() { return }

  from = @unmet_from else departure.at
  is_over = @schedule.has_pair_since(from) or @shortage is not none
  @unmet_from = if is_over { none } else { from }
}
