import cli
import io
import ./studies

// Checks a study of a catalyst pellet.
data Options { file: cli.File }

Options is cli.Cli { file as "STUDY" }

fn main() -> u8 {
  options = cli.read<Options>("pellet") catch e { return cli.report(e) }
  _ = studies.parse(io.read(options.file.path())) catch e { return io.report(2, "pellet: {e}") }
  0
}
