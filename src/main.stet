// heatnet [--json] FILE
//
// Solves the district heating network that the file describes.
import cli
import io
import system
import ./json_report
import ./network_file
import ./report
import ./solver

// Nothing but the help goes to standard output unless the network was solved.
claim before io.with_stdout(_) { solver.solve returned _ }
claim never uses Stdout except [io.with_stdout, cli.read, cli.report]
claim never uses Console except [io.with_stdout, cli.read, cli.report]

// Finds the steady flows, pressures and temperatures of a district heating network.
data Options {
  file: cli.FileOrDash,  // the network's file, or - for standard input
  json: Bool,            // print JSON with every digit, in place of tables
}

Options is cli.Cli { file as "FILE" }

const exit_no_solution: u8 = 1
const exit_bad_input: u8 = 2
const exit_output_lost: u8 = 3

// Prints the message on standard error, with any control characters escaped, and returns the code.
fn report_error(exit_code: u8, message: Str) -> u8 {
  io.report(exit_code, "heatnet: {system.unquoted_line(message)}")
}

fn main() -> u8 {
  options = cli.read<Options>("heatnet") catch e { return cli.report(e) }
  bytes = io.reader_or_stdin(options.file.path()).read_all() catch e {
    return report_error(exit_bad_input, "{e}")
  }

  text = bytes.utf8() else return report_error(exit_bad_input, "the file isn't UTF-8 text")
  network = network_file.parse(text) catch mistake {
    place = if mistake.line is some(line) { "line {line}: " } else { "" }
    return report_error(exit_bad_input, "{place}{mistake.message}")
  }

  solution = solver.solve(network) catch diagnosis {
    io.print_error("heatnet: {diagnosis.message()}")
    return exit_no_solution
  }

  output = if options.json {
    json_report.document(network, solution)
  } else {
    report.tables(network, solution)
  }

  io.with_stdout(add => add(output)) catch e {
    return report_error(exit_output_lost, "the output is incomplete: {e}")
  }

  0
}
