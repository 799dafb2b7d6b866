fn air_of(rows: [(Height, Density)]) -> Air {
  Air.new(rows.map(((height_km, kg_per_m3)) => Row { height_km, kg_per_m3 }))
}

fn has_density(air: Air, altitude_km: F64, expected: F64) -> Bool {
  (air.density(altitude_km) / expected).is_near(1.0, 1e-12)
}

test "density falls exponentially between rows, in whatever order they came" {
  air = air_of([(400.0, 1e-12), (100.0, 1e-6), (200.0, 1e-10)])
  expect air.bottom_km() == 100.0 and air.top_km() == 400.0
  expect has_density(air, 100.0, 1e-6)
  expect has_density(air, 150.0, 1e-8)
  expect has_density(air, 200.0, 1e-10)
  expect has_density(air, 300.0, 1e-11)
  expect has_density(air, 400.0, 1e-12)
}

test "density goes on falling above the table, and stops rising below it" {
  air = air_of([(100.0, 1e-6), (200.0, 1e-10), (400.0, 1e-12)])
  expect has_density(air, 600.0, 1e-14)
  expect has_density(air, 50.0, 1e-6)
}

// This air halves every 50 km. To two digits, its last kilometer shows no fall, or a steep one.
test "the rounding of the top rows doesn't decide the air above the table" {
  air = air_of([
    (400.0, 4.8e-12),
    (450.0, 2.4e-12),
    (499.0, each(1.2e-12, 1.3e-12)),
    (500.0, 1.2e-12),
  ])
  expect has_density(air, 600.0, 3e-13)
}

type ScaleHeight = Int where 20 <= it <= 250
type Top = Int where 300 <= it <= 1000
type Spacing = Int where 1 <= it <= 100
type Places = Int where 1 <= it <= 4

test "above a rounded table, the air thins about as fast as the real air does" (
  scale_km: ScaleHeight,
  top_km: Top,
  spacing_km: Spacing,
  places: Places,
) {
  var rows = List<Row>()
  for step in 0..=top_km / spacing_km {
    height_km = F64(top_km - step * spacing_km)
    exact = 1e-9 * (-height_km / F64(scale_km)).exp()
    exponent = exact.log10().floor() - F64(places)
    written = "{(exact / F64(10).pow(exponent)).round()}e{exponent}"
    rows.push(Row { height_km, kg_per_m3: written.to_float() else panic("it's a number") })
  }

  // The real air falls by a factor of e in one scale height. Two digits can be out by 5%.
  air = Air.new(rows)
  expect (air.density(F64(top_km)) / air.density(F64(top_km + scale_km))).ln().is_near(1.0, 0.15)
}

fn refusal(rows: [(Height, Density)]) -> Text? {
  _ = air_of(rows) catch e { return "{e}" }
  none
}

test "a table that can't be right is refused" {
  expect refusal([]) == "needs at least two rows"
  expect refusal([(100.0, 1e-6)]) == "needs at least two rows"
  expect refusal([(100.0, 1e-6), (200.0, 1e-9), (100.0, 1e-7)]) == "has two rows for 100 km"
  expect refusal([(100.0, 1e-9), (200.0, 1e-6)]) == "is denser at 200 km than below it"
}
