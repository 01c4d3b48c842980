// The table of altitudes, which says how low to dip to keep to a band, at five sizes of orbit.
import unicode { Align }
import ./bands { Band }
import ./dip
import ./mission { Mission }

// People fly these numbers as they're printed. So each altitude is for the rounded apoapsis, is
// rounded up, and stays under the heating limit even if the band doesn't.
pub fn text(mission: Mission, band: Band) -> Text {
  (start, target) = (mission.plan.start_apoapsis_km, mission.plan.target_apoapsis_km)
  above_the_air = mission.air.top_km.floor() + 1.0
  var rows: List<List<Text>> = [["apoapsis", "no higher than", "no lower than", "fails below"]]
  for quarters in 0..=4 {
    apoapsis = max((start * (target / start).pow(F32(quarters) / 4.0)).round(), above_the_air)
    rows.push(row_for(mission, band, apoapsis))
  }

  table = unicode.format_table(rows, List.filled(4, Align.right))
  "How low to dip, in km, if the air is at its median:\n{table}"
}

fn row_for(mission: Mission, band: Band, apoapsis: F32) -> List<Text> {
  (limit, lifetime) = (mission.craft.heating_limit_w_cm2, mission.plan.min_lifetime_seconds())
  highest = round_up(dip.lowest(min(band.low, limit), apoapsis, mission))
  lowest_for_heat = round_up(dip.lowest(min(band.high, limit), apoapsis, mission))
  lowest = round_up(dip.lowest(min(band.high, limit), apoapsis, mission, lifetime))
  fails_below = round_up(dip.lowest(limit, apoapsis, mission))

  var row: List<Text> = [
    apoapsis.to_fixed(0),
    if highest < lowest { "-" } else { highest.to_fixed(1) },
    lowest.to_fixed(1),
    fails_below.to_fixed(1),
  ]
  if lowest > lowest_for_heat { row.push("walk-out") }
  row
}

fn round_up(altitude: F32) -> F64 { (F64(altitude) * 10.0).ceil() / 10.0 }
