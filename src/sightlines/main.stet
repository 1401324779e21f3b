// The command that drives the library. Only this module reads or prints anything.
import cli
import io
import sightlines
import system
import sightlines/classroom { Classroom }
import sightlines/grades
import sightlines/report
import sightlines/survey
import sightlines/swaps

// Judges whether deaf pupils can see the teacher, the board and each other.
type Command =
  | check(plan: cli.File)  // grade each seat, and name what spoils its views
  | swaps(plan: cli.File)  // suggest seat swaps that help, and make nobody fail

Command is cli.Cli

const exit_pupil_fails: u8 = 1
const exit_bad_plan: u8 = 2
const exit_output_lost: u8 = 3

data Outcome { output: Text, exit_code: u8 = 0 }

fn load(file: cli.File) -> Classroom { sightlines.load(io.read(file.path())) }

fn check_seats(classroom: Classroom) -> Outcome {
  claim if grades.of_class(classroom) returns class {
    result.exit_code
      == if every pupil in class { pupil.lessons.passes and pupil.discussion.passes } {
        0
      } else {
        1
      }
  }

  seats = survey.of(classroom)
  exit_code = if seats.any(seat => seat.fails_a_pupil()) { exit_pupil_fails } else { 0 }
  Outcome { output: report.of_survey(classroom.plan, seats), exit_code }
}

fn suggest_swaps(classroom: Classroom) -> Outcome {
  suggestions = swaps.suggest(classroom)
  end = suggestions.last()?.after else swaps.Graded(classroom)
  Outcome { output: report.of_swaps(suggestions, end) }
}

fn run(command: Command) -> Outcome {
  match command {
    :check(file) => check_seats(load(file))
    :swaps(file) => suggest_swaps(load(file))
  }
}

fn report_error(exit_code: u8, message: Str) -> u8 {
  io.report(exit_code, "sightlines: {system.unquoted_line(message)}")
}

fn main() -> u8 {
  command = cli.read<Command>("sightlines") catch e { return cli.report(e) }
  outcome = run(command) catch e { return report_error(exit_bad_plan, "{e}") }
  io.with_stdout(print => print(outcome.output)) catch e {
    return report_error(exit_output_lost, "the output is incomplete: {e}")
  }

  outcome.exit_code
}
