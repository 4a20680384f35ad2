// The command line: it reads a suite, hands it to a command, and chooses the exit code.
import cli
import io
import system
import unicode
import ./assembler { assemble }
import ./explainer
import ./finder
import ./group { Group, find_groups }
import ./machine { Machine, SetupFailed }
import ./phrases { fault_text, outcome_text }
import ./report
import ./suite { TestId }
import ./tokens { SyntaxError }

const byte_order_mark = "\u{feff}"

// Finds tests that depend on memory left behind by other tests.
type Command =
  // report each dependency, with an order that shows it
  | find(suite: cli.File, FindOptions)
  // run these tests, or all, in order on a fresh machine
  | run(suite: cli.File, tests: List<Text>, OrderOptions)
  // say why the victim fails in this order of tests, or in the suite's
  | explain(suite: cli.File, victim: Text, tests: List<Text>, OrderOptions)

data FindOptions {
  grouped: Bool,      // show each polluter's victims in one report, with one order
  unconfirmed: Bool,  // also list the tests that read a leftover, but kept their result
}

data OrderOptions {
  order: cli.File?,  // take the tests from this file, with white space between their names
}

Command is cli.Cli
FindOptions is cli.Cli
OrderOptions is cli.Cli { order as "--order FILE" }

type Failure = bad_input(Text) | output_lost(Text)

fn read_text(file: cli.File) -> Text {
  io.read_text(file.path()) catch e { fail Failure.bad_input(e.unquoted()) }
}

fn load(file: cli.File) -> Machine {
  text = read_text(file)
  Machine.boot(assemble(text)) catch e {
    fail Failure.bad_input(match e {
      SyntaxError(error) => "{file.text()}:{error.line}: {error.message}"
      SetupFailed(setup) => "{file.text()}:{setup.line}: the setup fails: {fault_text(setup.fault)}"
    })
  }
}

fn print(output: Str) {
  io.write_stdout(output) catch e { fail Failure.output_lost("the output is incomplete: {e}") }
}

fn find(machine: Machine, options: FindOptions) -> u8 {
  verdicts = finder.find(machine)
  groups: List<Group> = if options.grouped { find_groups(machine, verdicts) } else { [] }
  print(report.findings_text(machine, verdicts, groups, options.unconfirmed))
  if verdicts.all(verdict => verdict.dependencies.is_empty()) { 0 } else { 1 }
}

// Returns the names from the command line, or from the file that it gives in their place.
fn given_names(take tests: List<Text>, options: OrderOptions) -> List<Text> {
  file = options.order else return tests
  if not tests.is_empty() {
    fail Failure.bad_input("give either --order or tests, but not both")
  }

  text = read_text(file)
  names: List<Text> = unicode.words(text.trim_prefix(byte_order_mark)).map(name => copy name)
  if names.is_empty() { fail Failure.bad_input("{file.text()}: it names no tests") }
  names
}

fn order_named(machine: Machine, names: [Text]) -> List<TestId> {
  if names.is_empty() { return machine.all_tests() }
  tests = Map.of(machine.all_tests(), test => (machine.name(test), test))
  names.map(name => tests.get(name) else fail Failure.bad_input("there's no test named {name}"))
}

fn run(machine: Machine, names: [Text]) -> u8 {
  order = order_named(machine, names)
  outcomes = machine.outcomes(order)
  var output = ""
  for at, test in order { output.add("{outcome_text(machine, test, outcomes[at])}\n") }

  print(output)
  if outcomes.all(outcome => outcome is :passed) { 0 } else { 1 }
}

// Returns the tests that run before the victim.
fn tests_before(machine: Machine, order: [TestId], victim: TestId) -> [TestId] {
  var seen = Set<TestId>()
  for test in order {
    if not seen.add(test) {
      fail Failure.bad_input("the order repeats {machine.name(test)}")
    }
  }

  at = order.find(victim) else fail Failure.bad_input("the order lacks {machine.name(victim)}")
  order[..at]
}

fn explain(machine: Machine, victim_name: Text, names: [Text]) -> u8 {
  victim = order_named(machine, [victim_name])[0]
  order = order_named(machine, names)
  explanation = explainer.explain(machine, tests_before(machine, order, victim), victim)
  print(report.explanation_text(machine, victim, explanation))
  if explanation.outcome is :passed { 0 } else { 1 }
}

fn report_error(exit_code: u8, message: Str) -> u8 {
  io.report(exit_code, "pollution: {system.unquoted_line(message)}")
}

fn main() -> u8 {
  command = cli.read<Command>("pollution") catch e { return cli.report(e) }
  match command {
    :find(suite, options) => find(load(suite), options)
    :run(suite, tests, options) => run(load(suite), given_names(tests, options))
    :explain(suite, victim, tests, options) =>
      explain(load(suite), victim, given_names(tests, options))
  } catch failure {
    match failure {
      :bad_input(message) => report_error(2, message)
      :output_lost(message) => report_error(3, message)
    }
  }
}
