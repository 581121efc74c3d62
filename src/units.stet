// The units of a run's options, input and results. Everything between is worked out with G = 1. For
// a run in real units, that's in solar masses and parsecs, with a speed and a time to suit, so a
// mass or a length is never converted.

const real_gravity = 0.004300917  // in pc (km/s)² for each solar mass

// `natural` units are any in which G is 1. `real` ones are solar masses, parsecs, km/s and Myr.
// The columns are the suffixes of a file's column names.
pub table Units | mass: Str | length: Str | speed: Str {
  natural       | ""        | ""          | ""
  real          | "_msun"   | "_pc"       | "_kms"
}

fn Units.gravity(self) -> F64 {
  match self {
    :natural => 1.0
    :real => real_gravity
  }
}

// A speed that's given in these units, as it's worked with.
pub fn Units.working_speed(self, given: F64) -> F64 { given / @gravity().sqrt() }
