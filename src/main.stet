// The command line: reads a fleet, and prints its services.
import cli
import io
import system
import ./fleet { Fleet }

// Simulates coordinators that approve a fleet's reboots through a replicated log.
data Options { file: cli.File }

Options is cli.Cli { file as "FLEET" }

type Failure = bad_input(Text) | lost_output(Text)

fn read_fleet(file: cli.File) -> Fleet {
  text = io.read_text(file.path()) catch e { fail Failure.bad_input("{e}") }
  fleet.parse(text) catch e { fail Failure.bad_input("{file.text()}: {e.message}") }
}

fn print(text: Str) {
  io.with_stdout(add => add(text)) catch e {
    fail Failure.lost_output("the output is incomplete: {e.text()}")
  }
}

fn run(options: Options) {
  described = read_fleet(options.file)
  for id, service in described.services {
    print("{service.name} needs {service.minimum} of {described.copies(id)}\n")
  }
}

fn report_error(exit_code: u8, message: Str) -> u8 {
  io.report(exit_code, "reboots: {system.unquoted_line(message)}")
}

fn main() -> u8 {
  options = cli.read<Options>("reboots") catch e { return cli.report(e) }
  run(options) catch failure {
    return match failure {
      :bad_input(message) => report_error(2, message)
      :lost_output(message) => report_error(3, message)
    }
  }

  0
}
