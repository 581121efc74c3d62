// Turns the options into a cluster that's ready to evolve, or refuses them. It creates nothing.
import io
import ./evolution { Evolution, Physics }
import ./galaxy { Galaxy }
import ./kroupa
import ./options { Count, Options }
import ./plummer
import ./stars { Positive, Star }
import ./survey { Survey }

pub data Setup { cluster: Evolution, observer: Survey, physics: Physics, tidal_radius: Positive? }

// Why the options or the input can't start a run.
pub data Refusal { message: Text }

fn refusal(message: Str) -> Refusal { Refusal { message } }

pub fn prepare(options: Options) -> Setup {
  interval = Positive.of(options.units().working_time(options.interval))
    else fail refusal("--interval is so short that it would round to nothing")

  initial = initial_stars(options)
  tidal_radius = chosen_tidal_radius(options, initial)
  physics = chosen_physics(options, initial, tidal_radius)
  cluster = Evolution(initial, physics, interval, options.accuracy) catch e {
    fail cant_start(options, "at the start, {e}")
  }

  observer = Survey(cluster.stars, physics, options.chosen_escape_radius(tidal_radius))
  if not observer.first_energy.total().is_finite() {
    fail cant_start(options, "the stars' energy is too large to work with")
  }

  Setup { cluster, observer, physics, tidal_radius }
}

fn initial_stars(options: Options) -> List<Star> {
  if options.stars is some(count) { return generated_stars(options, count) }

  file = options.input else panic("the options have either --stars or --input")
  text = io.read_text(file.path()) catch e { fail refusal("{e}") }
  stars.parse(text, options.units()) catch e { fail refusal("{file.text()}: {e}") }
}

fn generated_stars(options: Options, count: Count) -> List<Star> {
  radius = options.virial_radius else 1.0
  if not can_square(radius) {
    fail refusal("at this --virial-radius, distances would overflow, or round to nothing")
  }

  masses: List<Positive> = match options.masses {
    some(limits) => kroupa.draw(limits, count, options.seed)
    none => List.filled(count, 1.0)
  }

  cluster = plummer.resized(plummer.generate(masses, options.seed), radius)
  if options.real_units { plummer.with_masses(cluster, masses) } else { cluster }
}

// An orbit only chooses the tidal radius, so all else goes as it would with --tidal-radius.
fn chosen_tidal_radius(options: Options, initial: [Star]) -> Positive? {
  claim if options.orbit_radius is none { succeeds and identical(result, options.tidal_radius) }
  claim if options.orbit_radius is not none and succeeds { result is not none }

  kpc = options.orbit_radius else return options.tidal_radius
  spin = options.units().working_speed((options.orbit_speed else 220.0) / kpc / 1000.0)
  Positive.of(galaxy.tidal_radius(spin, stars.total_mass(initial))) else fail extreme_tide(options)
}

fn chosen_physics(options: Options, initial: [Star], tidal_radius: Positive?) -> Physics {
  radius = tidal_radius else return Physics { softening: options.softening }
  host = Galaxy.with_tidal_radius(radius, stars.total_mass(initial))

  // Where G is 1, the units can be any size, and a tide that rounds to nothing is just no tide.
  if options.real_units and not can_square(host.spin) { fail extreme_tide(options) }
  Physics { softening: options.softening, galaxy: host }
}

// Whether its square neither overflows nor loses digits on its way to 0.
fn can_square(number: F64) -> Bool { F64.smallest_normal() <= number * number <= F64.max_value() }

fn extreme_tide(options: Options) -> Refusal {
  source = if options.orbit_radius is none {
    "--tidal-radius"
  } else {
    "--orbit-radius and --orbit-speed"
  }

  refusal("the tide from {source} would overflow, or round to nothing")
}

// There's no telling which value kept the stars from starting, so this names each option that set
// their scale or the tide's.
fn cant_start(options: Options, why: Str) -> Refusal {
  var suspects = List<Text>()
  if options.real_units and options.input is not none { suspects.push("--input") }
  if options.virial_radius is not none { suspects.push("--virial-radius") }
  if options.real_units and options.tidal_radius is not none { suspects.push("--tidal-radius") }
  if options.orbit_radius is not none { suspects.push("--orbit-radius") }
  if options.orbit_speed is not none { suspects.push("--orbit-speed") }
  refusal(if suspects.is_empty() { why } else { "{why} (check {suspects.join(" and ")})" })
}
