// The command line. The comments in Options are the text of --help.
import cli
import system
import ./gravity { Softening }
import ./kroupa
import ./plummer
import ./results
import ./stars { Positive }
import ./units { Units }

// Evolves a star cluster by direct mutual gravity, in units where G is 1, or else in real ones.
pub data Options {
  out: cli.File,  // write the results in this folder, which has to be new or empty
  // save the last snapshot's stars that haven't escaped in this new file, ready for --input
  remnant: cli.File?,
  // options, input and results are in solar masses, km/s, pc (each R) and Myr (T)
  real_units: Bool,
  // generate a Plummer sphere of 2 to 1,000,000 stars, of mass 1 unless in real units
  stars: Count?,
  seed: Int = 1,  // which such sphere to generate
  // draw masses by Kroupa's law, between limits from 0.01 to 150 solar masses (1:1 by default)
  masses: kroupa.Limits?,
  virial_radius: Positive?,  // the sphere's size (1 by default)
  // or read the stars from a CSV file, with columns mass,x,y,z,vx,vy,vz (in real units,
  // mass_msun,x_pc,y_pc,z_pc,vx_kms,vy_kms,vz_kms)
  input: cli.File?,
  snapshots: Snapshots = 10,  // how many snapshots to take after the first
  interval: Positive = 1.0,   // the time between snapshots
  tidal_radius: Positive?,    // orbit a galaxy whose tide balances the stars' total mass at R
  // or, in real units, take the tide from a circular orbit of this radius in kpc
  orbit_radius: Positive?,
  orbit_speed: Positive?,  // that orbit's speed in km/s (220 by default)
  escape_radius: Positive?,  // an unbound star has escaped beyond R (twice the tidal radius, or 20)
  softening: Softening = 0.001,  // weaken gravity within about this distance; 0 is exact
  accuracy: Accuracy = 0.01,  // Aarseth's eta, at least 1e-6: a quarter of it halves the steps
}
  where (stars is none) != (input is none), "give either --stars or --input",
    masses is none or input is none, "--masses can't go with --input",
    virial_radius is none or input is none, "--virial-radius can't go with --input",
    orbit_radius is none or real_units, "--orbit-radius needs --real-units",
    orbit_radius is none or tidal_radius is none, "--orbit-radius can't go with --tidal-radius",
    orbit_speed is none or orbit_radius is not none, "--orbit-speed needs --orbit-radius"

pub Options is cli.Cli {
  out as "-o --out FOLDER",
  remnant as "--remnant FILE",
  stars as "-n --stars N",
  masses as "--masses LOW:HIGH",
  virial_radius as "--virial-radius R",
  input as "-i --input FILE",
  interval as "--interval T",
  tidal_radius as "--tidal-radius R",
  orbit_radius as "--orbit-radius KPC",
  orbit_speed as "--orbit-speed KMS",
  escape_radius as "--escape-radius R",
  softening as "--softening R",
  accuracy as "--accuracy ETA"
}

pub type Count = plummer.Count where it <= 1_000_000, "can't be more than 1,000,000"
type Snapshots = Int where it >= 0, "can't be negative"

// Any lower, and the steps would follow rounding error, which is very slow and gains nothing.
type Accuracy = F64 where it >= 1e-6 and it.is_finite(), "has to be finite and at least 1e-6"

pub fn Options.read() -> Options {
  // The remnant can't pass for a result.
  claim if succeeds { not results.has_result_name(result.remnant?.text() else "") }

  options = cli.read<Options>("cluster") catch e {
    // A count that doesn't fit in an Int never reaches Count's rule, so this gives it the limits.
    if "{e}".starts_with("--stars is out of range") {
      fail cli.invalid("cluster", "--stars: has to be from 2 to 1,000,000")
    }

    fail e
  }

  // This isn't among the record's rules, since their messages have to be written out.
  if options.remnant is some(file) and results.has_result_name(file.text()) {
    names = system.unquoted_line(results.result_names())
    fail cli.invalid("cluster", "--remnant can't be named {names}")
  }

  options
}

pub fn Options.units(self) -> Units {
  if @real_units { :real } else { :natural }
}

pub fn Options.chosen_escape_radius(self, tidal_radius: Positive?) -> F64 {
  @escape_radius else tidal_radius.map(radius => 2.0 * radius) else 20.0
}
