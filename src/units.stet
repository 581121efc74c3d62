// The units of a run's options, input and results. Everything between is worked out with G = 1. For
// a run in real units, that's in solar masses and parsecs, with a speed and a time to suit, so a
// mass or a length is never converted.

const real_gravity = 0.004300917        // in pc (km/s)² for each solar mass
const one_kms = 1.022712                // in pc/Myr
const speed_unit = real_gravity.sqrt()  // the speed that's worked with as 1, in km/s

// `natural` units are any in which G is 1. `real` ones are solar masses, parsecs, km/s and Myr.
// The columns are the suffixes of a file's column names.
pub table Units | mass: Str | length: Str | speed: Str | time: Str | energy: Str
    | energy_per_mass: Str {
  natural | ""      | ""    | ""     | ""     | ""           | ""
  real    | "_msun" | "_pc" | "_kms" | "_myr" | "_msun_kms2" | "_kms2"
}

// A speed that's given in these units, as it's worked with.
pub fn Units.working_speed(self, given: F64) -> F64 {
  match self {
    :natural => given
    :real => given / speed_unit
  }
}

// Likewise for a time.
pub fn Units.working_time(self, given: F64) -> F64 {
  claim if self == :natural { identical(result, given) }

  match self {
    :natural => given
    :real => given * (speed_unit * one_kms)
  }
}

// A speed that was worked out, as it's written in these units.
pub fn Units.written_speed(self, working: F64) -> F64 {
  claim if self == :natural { identical(result, working) }
  claim if working.is_finite() { result.is_finite() }

  match self {
    :natural => working
    :real => working * speed_unit
  }
}

// Likewise for an energy, whole or for each unit of mass.
pub fn Units.written_energy(self, working: F64) -> F64 {
  claim if self == :natural { identical(result, working) }

  match self {
    :natural => working
    :real => working * real_gravity
  }
}
