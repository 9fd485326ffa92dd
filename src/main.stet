// heatnet [--json] [--close PIPE]... FILE
//
// Solves the district heating network that the file describes.
import cli
import io
import system
import ./diagnosis { Diagnosis }
import ./json_report
import ./laws
import ./network_file
import ./repair { Repair }
import ./report
import ./solution { Solution }
import ./solver

// Nothing but the help goes to standard output unless the network was solved.
claim before io.with_stdout(_) { solver.solve returned _ }
claim never uses io.with_stdout except [print_solution]
claim never uses Stdout except [io.with_stdout, cli.read, cli.report]
claim never uses Console except [io.with_stdout, cli.read, cli.report]

// Finds the steady flows, pressures and temperatures of a district heating network.
data Options {
  file: cli.FileOrDash,  // the network's file, or - for standard input
  json: Bool,            // print JSON with every digit, in place of tables
  close: List<Text>,     // solve without this pipe, and whatever that cuts off
}

Options is cli.Cli { file as "FILE", close as "--close PIPE" }

const exit_no_solution: u8 = 1
const exit_bad_input: u8 = 2
const exit_output_lost: u8 = 3

// Prints the message on standard error, with any control characters escaped, and returns the code.
fn report_error(exit_code: u8, message: Str) -> u8 {
  io.report(exit_code, "heatnet: {system.unquoted_line(message)}")
}

fn report_diagnosis(diagnosis: Diagnosis) -> u8 {
  io.print_error("heatnet: {diagnosis.message()}")
  exit_no_solution
}

// Only a steady state of this very network can be printed as its solution.
fn print_solution(rest: Repair, solution: Solution, file_has_options: Bool, as_json: Bool) {
  proved require laws.is_steady_state(rest.network, solution)

  output = if as_json {
    json_report.document(rest.network, solution, rest.closure, file_has_options)
  } else {
    report.tables(rest.network, solution, rest.closure, file_has_options)
  }

  io.with_stdout(add => add(output))
}

fn main() -> u8 {
  // What's printed is the solution of the network that was read, less what the command line closes.
  claim before repair.close(whole, names) {
    last network_file.parse(_) returned parsed
      and identical(whole, parsed)
      and last cli.read<Options> returned given
      and names == given.close
  }

  claim before print_solution(printed, _, _, _) {
    last repair.close(_, _) returned left and identical(printed, left)
  }

  // An optional setting anywhere in the file counts, even on something that the repair leaves out.
  claim before print_solution(_, _, has_options, _) {
    last network_file.parse(_) returned parsed and has_options == parsed.has_optional_settings()
  }

  // A misspelled name can't be passed over, leaving its pipe open.
  claim before repair.close(whole, names) { last repair.unknown_pipe(whole, names) returned none }

  // A script can tell from the exit code whether it has a whole solution.
  claim if network_file.parse failed _ { result == 2 }
  claim if repair.unknown_pipe returned some(_) { result == 2 }
  claim if repair.close failed _ or solver.solve failed _ { result == 1 }
  claim if solver.solve returned _ {
    result == if io.with_stdout returned _ { 0 } else { 3 }
  }

  // Apart from the help, nothing but a written solution exits with 0.
  claim if result == 0 { cli.report called or print_solution returned _ }

  options = cli.read<Options>("heatnet") catch e { return cli.report(e) }
  bytes = io.reader_or_stdin(options.file.path()).read_all() catch e {
    return report_error(exit_bad_input, "{e}")
  }

  text = bytes.utf8() else return report_error(exit_bad_input, "the file isn't UTF-8 text")
  network = network_file.parse(text) catch mistake {
    place = if mistake.line is some(line) { "line {line}: " } else { "" }
    return report_error(exit_bad_input, "{place}{mistake.message}")
  }

  if repair.unknown_pipe(network, options.close) is some(name) {
    return report_error(exit_bad_input, "--close: no pipe is named \"{name}\"")
  }

  file_has_options = network.has_optional_settings()
  rest = repair.close(network, options.close) catch e { return report_diagnosis(e) }
  solution = solver.solve(rest.network) catch e { return report_diagnosis(e) }
  print_solution(rest, solution, file_has_options, options.json) catch e {
    return report_error(exit_output_lost, "the output is incomplete: {e}")
  }

  0
}
