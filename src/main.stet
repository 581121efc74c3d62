// The command: it gets the stars, evolves them, and writes the results at each snapshot.
import cli
import io
import system
import ./binaries
import ./evolution { Breakdown, Evolution, Physics }
import ./galaxy { Galaxy }
import ./options { Options }
import ./report
import ./results { Results }
import ./setup { Refusal, Setup }
import ./stars { Positive, Star }
import ./survey { Snapshot, Survey }
import ./units { Units }

// Only `run` touches files, so its claims cover all that's written.
claim never uses files except [run]

type Failure = broke_down(since: F64, Breakdown) | no_remnant(io.Error)

spec fn is_chosen_physics(
  physics: Physics,
  options: Options,
  initial: [Star],
  tidal_radius: Positive?,
) -> Bool {
  identical(physics.softening, options.softening)
    and if tidal_radius is some(radius) {
      identical(physics.galaxy, Galaxy.with_tidal_radius(radius, initial.sum(star => star.mass)))
    } else {
      physics.galaxy.spin == 0.0
    }
}

fn run(options: Options) {
  // Nothing is replaced or removed, and all but the remnant goes in a folder that this run has
  // taken.
  claim never uses files except [
    io.read_text,
    results.is_taken,
    results.start,
    results.add,
    results.save_remnant,
  ]
  claim before results.add(_, _, _) { results.start returned _ and results.start.calls.size == 1 }

  // A run that's to save a remnant creates nothing if it has found that name taken.
  claim before results.start(_, _) { options.remnant is none or results.is_taken returned false }

  // Every snapshot that was asked for is written, in order.
  claim before results.add(_, snapshot, _) {
    snapshot.number == results.add.calls.size
      and snapshot.number == Evolution.advance_to_snapshot.calls.size
      and identical(snapshot.time, F64(snapshot.number) * options.interval)
  }

  claim if succeeds {
    results.add.calls.size == options.snapshots + 1 and results.add never failed
  }

  // The remnant is that of the last snapshot, and is only saved once they've all been written.
  claim before results.save_remnant(_, table) {
    results.add.calls.size == options.snapshots + 1
      and results.add never failed
      and last results.add(_, snapshot, written_in) returned _
      and snapshot.standings.size == snapshot.stars.size
      and table == report.remnant_table(snapshot, written_in)
  }

  // It's saved just when it was asked for and the run succeeds.
  claim (results.save_remnant returned _) == (succeeds and options.remnant is not none)

  // The input is read, and every result is written, in the units that were chosen.
  claim before stars.parse(_, read_in) { (read_in == :real) == options.real_units }
  claim before results.start(_, written_in) { (written_in == :real) == options.real_units }
  claim before results.add(_, _, written_in) { (written_in == :real) == options.real_units }

  // Each snapshot has every star that the run began with, with its own mass, and none that isn't
  // finite.
  claim before results.add(_, snapshot, _) {
    any setup.initial_stars(_) returned first {
      snapshot.stars.size == first.size and every index, star in snapshot.stars {
        identical(star.mass, first[index].mass) and star.is_finite()
      }
    }
  }

  // Its escaped stars are those that are unbound and beyond the chosen radius.
  claim before results.add(_, snapshot, _) {
    any setup.chosen_tidal_radius(_, _) returned tide {
      snapshot.standings.size == snapshot.stars.size
        and every index, standing in snapshot.standings {
          standing.has_escaped
            == (standing.energy > 0.0
              and (snapshot.stars[index].position - snapshot.center).length()
                > options.chosen_escape_radius(tide))
        }
    }
  }

  // The stars are moved and judged with the options' softening, in a tide for their own total mass.
  claim before Evolution.new(first, physics, interval, accuracy) {
    (any setup.chosen_tidal_radius(_, weighed) returned tide {
      identical(weighed, first[..]) and is_chosen_physics(physics, options, first, tide)
    })
      and identical(interval, options.units().working_time(options.interval))
      and identical(accuracy, options.accuracy)
  }

  claim before results.add(_, snapshot, _) {
    any Evolution.new(_, physics, _, _) returned _ {
      any setup.chosen_tidal_radius(_, _) returned tide {
        snapshot.is_judged_in(physics, options.chosen_escape_radius(tide))
      }
    }
  }

  if options.remnant is some(file) { check_remnant_is_free(file) }
  var prepared = setup.prepare(options)
  var folder = results.start(options.out.path(), options.units())
  introduce(prepared, options.units())
  last_snapshot = evolve(options, edit prepared.cluster, edit prepared.observer, edit folder)
  conclude(prepared.observer, options.units())

  // This comes last, so that failing to save it costs none of the other results.
  if options.remnant is some(file) { save_remnant(file, last_snapshot, options.units()) }
}

fn check_remnant_is_free(file: cli.File) {
  if results.is_taken(file.path()) { fail Failure.no_remnant(io.error(file.path(), :exists)) }
}

// What's said before the table's first row.
fn introduce(prepared: Setup, units: Units) {
  initial = prepared.cluster.stars
  if binaries.find_softened(initial, prepared.physics) is some(pair) {
    warn(report.softening_warning(pair))
  }

  if units == :real {
    print_now(report.introduction(stars.total_mass(initial), prepared.tidal_radius))
  }

  print_now(report.progress_header(units))
}

// Saves and prints each snapshot, and returns the last.
fn evolve(
  options: Options,
  edit cluster: Evolution,
  edit observer: Survey,
  edit folder: Results,
) -> Snapshot {
  proved require cluster.is_at_snapshot()

  var number = 0
  loop {
    invariant number <= options.snapshots
    invariant results.add.calls.size == number and results.add never failed
    invariant Evolution.advance_to_snapshot.calls.size == number

    // The prover can find these two itself, but they're why every snapshot has every star.
    invariant cluster.is_at_snapshot() and cluster.stars.size == old cluster.stars.size
    invariant every index, star in cluster.stars {
      identical(star.mass, (old cluster.stars)[index].mass)
    }

    time = F64(number) * options.interval
    snapshot = observer.observe(cluster.stars, number, time, cluster.steps)
    results.add(edit folder, snapshot, options.units())
    print_now(report.progress_line(snapshot))
    if number == options.snapshots { return snapshot }

    cluster.advance_to_snapshot() catch e { fail Failure.broke_down(time, e) }
    number += 1
  }
}

fn conclude(observer: Survey, units: Units) {
  print_now(report.conclusion(observer.half_life, units))
  if report.energy_warning(observer.worst_error) is some(text) { warn(text) }
}

fn save_remnant(file: cli.File, snapshot: Snapshot, units: Units) {
  results.save_remnant(file.setting(), report.remnant_table(snapshot, units)) catch e {
    fail Failure.no_remnant(io.error(file.path(), e.reason))
  }
}

// A run can be long, so its progress isn't held back in a buffer.
fn print_now(line: Str) { io.write_stdout("{line}\n") }

fn warn(text: Str) { io.print_error("cluster: warning: {text}") }

fn main() -> u8 {
  options = Options.read() catch e { return cli.report(e) }
  run(options) catch e {
    return match e {
      Failure(:broke_down(since, why)) =>
        complain(1, "stopped after time {since}{report.after_time(options.units())}: {why}")
      Refusal(refusal) => complain(2, refusal.message)
      Failure(:no_remnant(problem)) => complain(3, "can't write the remnant: {problem}")
      io.Error(problem) => complain(3, "can't write the results: {problem}")
    }
  }

  0
}

fn complain(exit_code: u8, message: Str) -> u8 {
  io.report(exit_code, "cluster: {system.unquoted_line(message)}")
}
