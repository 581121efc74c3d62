// The command: it reads the options and the stars.
import cli
import io
import system
import ./stars

// Evolves a star cluster by direct mutual gravity, in units where G is 1.
data Options {
  input: cli.File,  // read the stars from this CSV file, with columns mass,x,y,z,vx,vy,vz
}

Options is cli.Cli { input as "-i --input FILE" }

fn main() -> u8 {
  options = cli.read<Options>("cluster") catch e { return cli.report(e) }
  text = io.read_text(options.input.path()) catch e { return report(2, "{e}") }
  initial = stars.parse(text) catch e { return report(2, "{options.input.text()}: {e}") }
  Console.print("{initial.size.with_noun("star", "stars")}")
  0
}

fn report(exit_code: u8, message: Str) -> u8 {
  io.report(exit_code, "cluster: {system.unquoted_line(message)}")
}
