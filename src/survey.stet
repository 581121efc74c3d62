// Measures the cluster at each snapshot, and compares it with the earlier ones.
import ./binaries { Binary }
import ./energy { Energy }
import ./escape { Standing }
import ./evolution { Physics }
import ./members
import ./neighbors
import ./place { Place }
import ./population { Population }
import ./shape
import ./stars { Star, Vector }

// All that's known at one snapshot.
pub data Snapshot {
  number: Int,
  time: F64,  // in the run's units, though all the rest is in those where G is 1
  steps: Int,
  stars: List<Star>,
  standings: List<Standing>,
  changed: List<Size>,  // the stars that have escaped or come back since the last snapshot
  remaining_mass: F64,
  center: Vector,
  reach: F64,  // how far around the center the cluster was looked for
  half_mass_radius: F64?,
  binaries: List<Binary>,
  energy: Energy,      // in the input's axes
  energy_error: F64?,  // of the internal energy
}

pub fn Snapshot.escaped_count(self) -> Int { @standings.count(standing => standing.has_escaped) }

pub type Survey {
  pub readonly half_life: F64? = none,  // the first snapshot's time when half the mass had escaped
  pub readonly worst_error: F64 = 0.0,  // the size of the largest energy error so far
  pub readonly first_energy: Energy,
  first_internal: Energy,
  physics: Physics,
  escape_radius: F64,
  had_escaped: List<Bool>,
}

pub fn Survey.new(initial: [Star], physics: Physics, escape_radius: F64) -> Survey {
  claim identical(result.first_internal, result.first_energy.internal(initial, physics.galaxy))

  first_energy = Energy.of(initial, physics.softening, physics.galaxy)
  Survey {
    physics,
    escape_radius,
    first_energy,
    first_internal: first_energy.internal(initial, physics.galaxy),
    had_escaped: List.filled(initial.size, false),
  }
}

spec fn not_flagged(cluster: [Star], flags: [Bool]) -> List<Star> {
  require cluster.size <= flags.size
  claim result.size <= cluster.size

  range_list(0, cluster.size).filter(index => not flags[index]).map(index => cluster[index])
}

spec fn population_of(cluster: [Star], physics: Physics) -> Population {
  Population {
    stars: cluster,
    near: neighbors.find(cluster),
    potentials: energy.potentials(cluster, physics.softening),
    physics,
  }
}

spec fn place_without(cluster: [Star], flags: [Bool], radius: F64, physics: Physics) -> Place {
  stayed = not_flagged(cluster, flags)
  if stayed.is_empty() {
    place.find(population_of(cluster, physics), radius)
  } else {
    place.find(population_of(stayed, physics), radius)
  }
}

// Whether the stars are judged by their own potentials and their own cluster's velocity, and by the
// center and pairs that are reported.
pub spec fn Snapshot.is_judged_in(self, physics: Physics, escape_radius: F64) -> Bool {
  own = population_of(@stars, physics)
  drift = members.velocity(own, @center, @reach)
  identical(@standings, escape.judge(own, @binaries, @center, drift, escape_radius))
}

pub fn Survey.observe(edit self, cluster: [Star], number: Int, time: F64, steps: Int) -> Snapshot {
  require cluster.size == @had_escaped.size
  claim identical(result.stars[..], cluster) and result.standings.size == cluster.size
  claim result.number == number and identical(result.time, time)
  claim result.is_judged_in(@physics, @escape_radius)

  // The center is that of the stars that hadn't escaped, as if the others weren't there.
  claim identical(
    Place { center: result.center, reach: result.reach },
    place_without(cluster, old @had_escaped, @escape_radius, @physics),
  )

  // Each escape and each return is noted once.
  claim @had_escaped == result.standings.map(standing => standing.has_escaped)
  claim result.changed == range_list(0, cluster.size)
    .filter(index => result.standings[index].has_escaped != (old @had_escaped)[index])

  // The error is that of the energy about the center of mass, now and at the start.
  claim identical(
    result.energy_error,
    result.energy.internal(cluster, @physics.galaxy).error_since(@first_internal),
  )
  claim identical(@first_internal, old @first_internal)

  // A later snapshot never hides an earlier one's error, or moves the half-life.
  claim identical(
    @worst_error,
    max(
      old @worst_error,
      result.energy.internal(cluster, @physics.galaxy).drift_since(@first_internal),
    ),
  )
  claim not (@worst_error < old @worst_error)
  claim if result.energy_error is some(error) { not (@worst_error < error.abs()) }
  claim if old @half_life is not none { identical(@half_life, old @half_life) }

  everyone = Population.of(cluster, @physics)
  Place { center, reach } = @place(everyone)
  pairs = binaries.find(everyone)
  drift = members.velocity(everyone, center, reach)
  standings = escape.judge(everyone, pairs, center, drift, @escape_radius)
  remaining = escape.remaining(cluster, standings)

  var changed = List<Size>(), escaped_mass = 0.0
  for index, standing in standings {
    if standing.has_escaped != @had_escaped[index] { changed.push(index) }
    if standing.has_escaped { escaped_mass += cluster[index].mass }
    @had_escaped[index] = standing.has_escaped
  }

  remaining_mass = stars.total_mass(remaining)
  if @half_life is none and escaped_mass >= remaining_mass { @half_life = time }

  now = Energy.with_potentials(cluster, everyone.potentials, @physics.galaxy)
  own = now.internal(cluster, @physics.galaxy)
  @worst_error = max(@worst_error, own.drift_since(@first_internal))

  Snapshot {
    number,
    time,
    steps,
    stars: cluster,
    standings,
    changed,
    remaining_mass,
    center,
    reach,
    half_mass_radius: shape.half_mass_radius(remaining, center),
    binaries: pairs,
    energy: now,
    energy_error: own.error_since(@first_internal),
  }
}

// Stars that have escaped are left out, or a chance meeting of a few could pass for the cluster.
fn Survey.place(self, everyone: Population) -> Place {
  require everyone.stars.size == @had_escaped.size
  proved require identical(everyone, population_of(everyone.stars, @physics))
  claim identical(result, place_without(everyone.stars, @had_escaped, @escape_radius, @physics))

  cluster = everyone.stars
  var stayed = List<Star>()
  for index, star in cluster {
    invariant identical(stayed, not_flagged(cluster[..index], @had_escaped))
    invariant stayed.size <= index
    invariant if stayed.size == index { identical(stayed[..], cluster[..index]) }

    if not @had_escaped[index] { stayed.push(star) }
  }

  if 0 < stayed.size < cluster.size {
    place.find(Population.of(stayed, @physics), @escape_radius)
  } else {
    place.find(everyone, @escape_radius)
  }
}
