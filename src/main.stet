// clockplan [--fit] [--keep NAME]... [FILE]
//
// Reads a clock tree's description, and prints the settings that bring its serial ports closest to
// their wanted rates.
must only panic explicitly

import cli
import io
import system
import ./description
import ./names { PortNames }
import ./planner
import ./report
import ./score { Goal }
import ./search
import ./tree { Tree }

// Picks the multipliers and dividers that bring serial ports closest to their wanted rates.
//
// FILE, or standard input, describes the tree in lines like these:
//   crystal 25MHz
//   multiply pll bits=8 factors=16..200 output=400MHz..1.6GHz
//   divide post bits=4 offset=1 output=20MHz..200MHz
//   port console rate=115200 oversample=16 bits=6/12 tolerance=50ppm
data Options {
  file: cli.FileOrDash?,
  fit: Bool,  // flag the fewest ports, and then use the smallest share of any tolerance
  keep: List<cli.AnyText>,  // as --fit, but this port has to pass
}

Options is cli.Cli { file as "FILE", keep as "--keep NAME" }

const exit_flagged: u8 = 1
const exit_bad_input: u8 = 2
const exit_no_plan: u8 = 3
const exit_output_lost: u8 = 4

data Failure { exit_code: u8, message: Text }

fn read_tree(file: cli.FileOrDash?) -> Tree {
  bytes = io.reader_or_stdin(file?.path()).read_all() catch e {
    fail Failure { exit_code: exit_bad_input, message: "{e}" }
  }

  text = bytes.utf8()
    else fail Failure { exit_code: exit_bad_input, message: "the description isn't UTF-8" }
  description.parse(text) catch mistake {
    place = if mistake.line_number is some(number) { "line {number}: " } else { "" }
    fail Failure { exit_code: exit_bad_input, message: "{place}{mistake.message}" }
  }
}

fn read_goal(options: Options, tree: Tree) -> Goal {
  if not options.fit and options.keep.is_empty() { return :smallest_error }

  var kept = Set<Size>()
  port_names = PortNames.of(tree)
  for argument in options.keep {
    // Bytes that aren't UTF-8 arrive as unprintable characters, which a match would ignore.
    name = argument.text()
    is_text = system.raw_name_bytes(name).utf8() is not none
    if is_text and port_names.find(name) is some(at) {
      kept.add(at)
    } else {
      fail Failure { exit_code: exit_bad_input, message: "--keep: no port is named \"{name}\"" }
    }
  }

  :fit(kept)
}

fn kept_names(tree: Tree, goal: Goal) -> Text {
  var names = List<Text>()
  for at, part in tree.ports {
    if goal is :fit(kept) and kept.has(at) { names.push(part.name) }
  }

  names.join(", ")
}

fn print(text: Str) {
  io.write_stdout(text) catch e {
    fail Failure { exit_code: exit_output_lost, message: "the output is incomplete: {e}" }
  }
}

fn run() -> u8 {
  options = cli.read<Options>("clockplan", prints_help: false) catch e {
    if e.reason is not :help { return cli.report(e) }
    print(e.help.map(line => "{line}\n").join(""))
    return 0
  }

  tree = read_tree(options.file)
  goal = read_goal(options, tree)
  solution = planner.solve(tree, goal) catch e {
    reason = match e {
      planner.Blocked(blocked) =>
        "no setting keeps {tree.stages[blocked.stage].name} within its limits"
      search.NoDivider(_) => "no shared setting lets every port's output stay within its limits"
      search.NotKept(_) =>
        "no shared setting has every kept port within its tolerance: {kept_names(tree, goal)}"
    }

    fail Failure { exit_code: exit_no_plan, message: reason }
  }

  print(report.text(tree, goal, solution))
  if solution.plan.flagged_count() > 0 { exit_flagged } else { 0 }
}

fn main() -> u8 {
  run() catch failure {
    io.report(failure.exit_code, "clockplan: {system.unquoted_line(failure.message)}")
  }
}
