// What the tests of the whole command share. They run the real main on a simulated machine.
import server/scenarios { CommandResult }
import ../main
import ../model
import ../model_report
import ../score { Goal }
import ../tree { Tree }

pub const small = """
  crystal 1MHz
  multiply pll bits=3 output=2MHz..6MHz
  port console rate=9600 oversample=16 bits=2/6 tolerance=0.2%
  port keypad rate=110kHz bits=2/6 tolerance=1%
  """

pub const strict_link = """
  crystal 12MHz
  multiply pll bits=4 factors=2..12 output=16MHz..100MHz
  port console rate=115200 oversample=16 bits=1/16 tolerance=2%
  port link rate=100000 oversample=16 bits=1/16 tolerance=0.1%
  port radio rate=420000 oversample=16 bits=1/16 tolerance=2.5%
  """

pub const dmx_and_modem = """
  crystal 16MHz
  port dmx rate=250000 oversample=16 bits=1/16 tolerance=2%
  port modem rate=921600 oversample=16 bits=1/16 tolerance=2%

  """

// Puts the text at the start of line 3.
pub fn before_modem(text: Str) -> Text { dmx_and_modem.replace("port modem", "{text}port modem") }

pub const rivals = """
  crystal 12MHz
  multiply pll bits=4 factors=2..12 output=16MHz..100MHz
  port link rate=100000 oversample=16 bits=1/16 tolerance=0.1%
  port camera rate=1500000 oversample=16 bits=1/16 tolerance=1%
  port modem rate=921600 oversample=16 bits=1/16 tolerance=2%
  port sensor rate=74880 oversample=16 bits=1/16 tolerance=50ppm
  """

// The machine has `small` in a file named tree.
pub fn with_tool(scene: fn()) {
  scenarios.run(main.main, autostart: false, files: [("tree", small)], scene)
}

pub fn refusal(exit_code: u8, message: Str) -> CommandResult {
  CommandResult { exit_code: Int(exit_code), stderr: "clockplan: {message}\n" }
}

pub fn not_kept(names: Str) -> Text {
  "no shared setting has every kept port within its tolerance: {names}"
}

// Lists the arguments for no option, for --fit and for --keep, each with the goal that it means.
pub fn option_sets(sample: Tree, kept: [Size]) -> List<(Text, Goal)> {
  keep = kept.map(at => "--keep {sample.ports[at].name}").join(" ")
  [("", :smallest_error), ("--fit", :fit(Set())), (keep, :fit(Set.of(kept)))]
}

pub fn expect_the_models_report(sample: Tree, goal: Goal, printed: CommandResult) {
  best = model.best_outcome(sample, goal) else {
    expect printed == refusal(3, why_no_plan(sample, goal))
    return
  }

  lines = printed.stdout.lines().map(line => line.words().list().join(" "))
  expect lines == model_report.lines(sample, goal, best)
  expect printed.exit_code == if best.flags.has(true) { 1 } else { 0 }
  expect printed.stderr == ""
}

fn why_no_plan(sample: Tree, goal: Goal) -> Text {
  if goal is :fit(kept) and not model.usable_outcomes(sample).is_empty() {
    return not_kept(kept.keys().sorted().map(at => copy sample.ports[at].name).join(", "))
  }

  for at, part in sample.stages {
    if model.settings(sample, at + 1).is_empty() {
      return "no setting keeps {part.name} within its limits"
    }
  }

  "no shared setting lets every port's output stay within its limits"
}
