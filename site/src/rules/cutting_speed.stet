// Tool catalogs give a surface speed, in meters or feet a minute, where a program needs an rpm.
import ./job { Unit }
import ./operation { Rpm }

const pi = 3.141592653589793

pub fn rpm_for(surface_speed: F64, diameter: F64, unit: Unit) -> Rpm? {
  if surface_speed <= 0.0 or diameter <= 0.0 { return none }
  Rpm.of(try (surface_speed * unit.per_surface_unit / (pi * diameter)).round().to_int())
}

expect rpm_for(120.0, 12.0, :millimeter) == 3183
expect rpm_for(300.0, 0.5, :inch) == 2292
expect rpm_for(120.0, 0.0, :millimeter) is none
expect rpm_for(120.0, 0.001, :millimeter) is none
