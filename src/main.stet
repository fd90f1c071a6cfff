// The command itself: its options, its files and its exit codes.
import cli
import io
import system
import ./allowance { Allowance }
import ./criteria { Criteria }
import ./report
import ./requirements { Requirement }
import ./target { BatchSize, Efficiency, Target }
import ./units { System }
import ./user_table

const exit_rejected: u8 = 1
const exit_cannot_check: u8 = 2
const exit_output_lost: u8 = 3

// Checks the recipes in a BeerXML 1.0 file (- for standard input), and prints the valid ones.
data Options {
  file: cli.FileOrDash,
  units: System = :metric,  // the units to print in
  further: List<cli.File>,  // a CSV table of further required fields: record,type,field
  batch: BatchSize?,        // scale every amount to this batch size, in L or US gal: 20L, 5.5gal
  // adjust grain and mash water to this efficiency, from 10 to 100 (not for Extract recipes)
  efficiency: Efficiency?,
  // accept recipes that lack this quantity, such as AMOUNT or YIELD (never in a hop or a mash step)
  allowed: List<Allowance>,
}

Options is cli.Cli {
  file as "FILE",
  units as "-u --units",
  further as "-r --require TABLE",
  batch as "--batch SIZE",
  efficiency as "--efficiency PERCENT",
  allowed as "--allow-missing FIELD"
}

// Messages quote the file, so their control characters are escaped.
fn complain(file_name: Str, line: Int, message: Str) {
  Log.line(system.unquoted_line("{file_name}:{line}: {message}"))
}

fn main() -> u8 {
  // A check with any complaint never exits with 0.
  claim every report.on_file returned checked { checked.complaints.is_empty() or result != 0 }

  // Apart from --help, it exits with 0 only after a check, with the units, the target and the
  // allowances asked for.
  claim result != 0 or cli.read<Options> failed _ or report.on_file returned _
  claim before report.on_file(_, shown_in, criteria) {
    any cli.read<Options>(_, _, _, _, _) returned asked {
      shown_in == asked.units
        and criteria.target.batch == asked.batch
        and criteria.target.efficiency == asked.efficiency
        and criteria.allowed == asked.allowed
    }
  }

  options = cli.read<Options>("beercheck") catch e { return cli.report(e) }
  var further = List<Requirement>()
  for file in options.further {
    rows = io.read(file.path()) catch e { return io.report(exit_cannot_check, "beercheck: {e}") }
    further.append(user_table.parse(rows) catch mistake {
      complain(file.text(), mistake.line, mistake.message)
      return exit_cannot_check
    })
  }

  contents = io.reader_or_stdin(options.file.path()).read_all() catch e {
    return io.report(exit_cannot_check, "beercheck: {e}")
  }

  target = Target { batch: options.batch, efficiency: options.efficiency }
  criteria = Criteria { further, target, allowed: options.allowed }
  found = report.on_file(contents, options.units, criteria)
  for complaint in found.complaints {
    complain(options.file.text(), complaint.line, complaint.message)
  }

  io.with_stdout(add => add(found.sheets.join("\n"))) catch e {
    return io.report(exit_output_lost, "beercheck: the output is incomplete: {e}")
  }

  if found.complaints.is_empty() { 0 } else { exit_rejected }
}
