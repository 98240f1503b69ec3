// The command itself. Only this module reads, saves or prints anything.
import cli
import io
import ./plan
import ./report
import ./vault
import ./wedge { Refusal }

// Builds a muqarnas vault from one wedge of its plan, and prints its parts and heights.
data Options {
  wedge: cli.File,  // the wedge's points, cells and markings
}

Options is cli.Cli { wedge as "WEDGE" }

fn build(options: Options) {
  built = vault.raise(plan.repeat(wedge.parse(io.read_text(options.wedge.path()))))
  io.write_stdout(report.write(built))
}

fn main() -> u8 {
  options = cli.read<Options>("honeycomb") catch e { return cli.report(e) }
  build(options) catch e {
    match e {
      Refusal(refusal) => {
        io.print_error("honeycomb: {refusal.message}")
        return 1
      }
      io.Error(error) => return io.report(2, "honeycomb: {error}")
    }
  }

  0
}
