// The CSV that `convert` prints: each reading, with what became of it. No cell needs quotes.
import ./figures
import ./lookup { Lookup }
import ./reading { Reading }
import ./units

pub const header =
  "time,pressure_kpa,temperature_c,volume_m3,status,phase,density_kg_m3,mass_kg,caution\n"

pub fn row(lookup: Lookup, reading: Reading) -> Text {
  verdict: Text = match lookup.convert(reading.point()) {
    :converted(_, density, caution) => {
      phase = lookup.boundary.phase(reading.point())
      mass = figures.kilograms(units.mass(reading.volume, density))
      "converted,{phase.name},{density},{mass},{caution?.name else ""}"
    }
    :uncertain(_) => "uncertain,,,,"
    :outside => "outside,,,,"
  }

  "{reading.time},{reading.pressure},{reading.temperature},{reading.volume},{verdict}\n"
}
