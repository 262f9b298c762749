// Runs each of README.md's examples as a user would, in a program that has added the package. It
// has to be checked with no warning, and to print what its comments say.

import exec
import io

data BadExample { number: Int, problem: Text }
data Warned { report: Text }
data NotShown { function: Text }

fn examples(readme: Str) -> List<Text> {
  readme.split_text("```stet\n").list()[1..].map(rest => copy rest.cut_text("```").0)
}

// An example gives its output in quotes after "// Prints", or in a comment after the call.
fn promised_output(example: Str) -> Text {
  var output = ""
  for line in example.lines() {
    (code, after) = line.cut_text("// ")
    comment = after else continue
    if code.contains("Console.print") {
      output.add("{comment}\n")
    } else if comment.starts_with("Prints ") {
      for at, piece in comment.split('"').list() {
        if at % 2 == 1 { output.add("{piece}\n") }
      }
    }
  }

  output
}

// The tests of README.md's advice are only worth something if they run the code that it shows.
fn check_advice_is_as_tested(readme: Str) {
  for rest in io.read_text("tests/following.tests").split_text("\npub ").list()[1..] {
    function = rest.cut_text("\n}\n").0
    if not readme.contains("\n{function}\n}\n") { fail NotShown { function } }
  }
}

fn check_without_warning(there: exec.Start) {
  checked = exec.run("stet check example.stet", there)
  report = concat([checked.unchecked_output, checked.error]).utf8_lossy()
  if checked.code() != 0 or report.contains("warning") { fail Warned { report } }
}

fn main() {
  readme = io.read_text("README.md")
  check_advice_is_as_tested(readme)
  programs = examples(readme)
  if programs.is_empty() { panic("README.md has examples") }
  package = io.real_path(".")
  io.with_temp_folder(folder => {
    there = exec.Start { folder }
    io.save("{folder}/package.stet", "stet 2\n")
    _ = exec.output("stet add {exec.any_argument(package)} local/uncertain", there)
    io.save("{folder}/example.stet", io.read_text("test/every_call.txt"))
    check_without_warning(there)
    for at, program in programs {
      io.save("{folder}/example.stet", program)
      check_without_warning(there)
      printed = exec.output("stet run example.stet", there)
      if printed != promised_output(program) {
        fail BadExample { number: at + 1, problem: "it printed {printed}" }
      }
    }
  })
}
