// The command line: it reads a suite, hands it to a command, and chooses the exit code.
import cli
import io
import system
import ./assembler { assemble }
import ./finder
import ./machine { Machine, SetupFailed }
import ./report
import ./suite { TestId }
import ./tokens { SyntaxError }

// Finds tests that depend on memory left behind by other tests.
type Command =
  | find(suite: cli.File, FindOptions)       // report each dependency, with an order that shows it
  | run(suite: cli.File, tests: List<Text>)  // run these tests, or all, in order on a fresh machine

data FindOptions {
  unconfirmed: Bool,  // also list the tests that read a leftover, but kept their result
}

Command is cli.Cli
FindOptions is cli.Cli

type Failure = bad_input(Text) | output_lost(Text)

fn load(file: cli.File) -> Machine {
  text = io.read_text(file.path()) catch e { fail Failure.bad_input(e.unquoted()) }
  Machine.boot(assemble(text)) catch e {
    fail Failure.bad_input(match e {
      SyntaxError(error) => "{file.text()}:{error.line}: {error.message}"
      SetupFailed(setup) =>
        "{file.text()}:{setup.line}: the setup fails: {report.fault_text(setup.fault)}"
    })
  }
}

fn print(output: Str) {
  io.write_stdout(output) catch e { fail Failure.output_lost("the output is incomplete: {e}") }
}

fn find(machine: Machine, options: FindOptions) -> u8 {
  verdicts = finder.find(machine)
  print(report.findings_text(machine, verdicts, options.unconfirmed))
  if verdicts.all(verdict => verdict.dependencies.is_empty()) { 0 } else { 1 }
}

fn order_named(machine: Machine, names: [Text]) -> List<TestId> {
  if names.is_empty() { return machine.all_tests() }
  tests = Map.of(machine.all_tests(), test => (machine.name(test), test))
  names.map(name => tests.get(name) else fail Failure.bad_input("there's no test named {name}"))
}

fn run(machine: Machine, names: [Text]) -> u8 {
  order = order_named(machine, names)
  outcomes = machine.outcomes(order)
  var output = ""
  for at, test in order {
    output.add("{report.outcome_text(machine, test, outcomes[at])}\n")
  }

  print(output)
  if outcomes.all(outcome => outcome is :passed) { 0 } else { 1 }
}

fn report_error(exit_code: u8, message: Str) -> u8 {
  io.report(exit_code, "pollution: {system.unquoted_line(message)}")
}

fn main() -> u8 {
  command = cli.read<Command>("pollution") catch e { return cli.report(e) }
  match command {
    :find(suite, options) => find(load(suite), options)
    :run(suite, tests) => run(load(suite), tests)
  } catch failure {
    match failure {
      :bad_input(message) => report_error(2, message)
      :output_lost(message) => report_error(3, message)
    }
  }
}
