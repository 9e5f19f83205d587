// classlists FILE CLASS...
import cli
import io
import system
import ./budget { Budget }
import ./classes
import ./conflict { is_conflict_in }
import ./grade { Child, Class, Earlier, Grade }
import ./output { ReportLost, as_printed, print_lines }
import ./placement { is_possible, is_possible_without_moves }
import ./planner
import ./report
import ./roster
import ./saved_lists
import ./saving { save_and_print }
import ./shortage { is_shortage_in }

// Divides a grade into balanced classes. FILE is a CSV with a row for each child, and each CLASS is
// a limit, with or without a name, as in: classlists grade.csv 24 24 "Ms Ito=22"
data Options {
  file: cli.File,
  classes: ClassWords,
  spread: List<Text>,  // spread this column over the classes
  seed: Int = 1,       // give another number for other lists
  effort: Effort = 1,  // work N times as long
  save: cli.File?,     // also write the lists to this CSV file
  from: cli.File?,     // revise these saved lists, and move as few children as it can
}

Options is cli.Cli {
  file as "FILE",
  classes as "CLASS",
  spread as "--spread HEADING",
  save as "--save LISTS",
  from as "--from LISTS"
}

type ClassWords = List<Text> where it.size > 0
type Effort = u16 where it >= 1

table Exit    | code: u8 {
  placed      | 0
  impossible  | 1
  bad_input   | 2
  undecided   | 3
  output_lost | 4
  pipe_closed | 141
}

// What's wrong with the classes or the files, in the words that the user is shown.
data BadInput { messages: List<Text> }

fn main() -> u8 {
  // Only the report and --help go to standard output, and the report is on the grade that was read.
  claim never uses Stdout except [plan_and_print, cli.read, cli.report]
  claim never uses files except [files.read, save_and_print]
  claim never uses save_and_print except [plan_and_print]
  claim plan_and_print.calls.size <= 1
  claim before plan_and_print(planned, _, _, _) {
    last read_grade returned read and read == planned
  }

  claim if not cli.report called {
    (result == 0) == (plan_and_print returned :placed)
      and (result == 1) == (plan_and_print returned :impossible)
  }

  options = cli.read<Options>("classlists") catch e { return cli.report(e) }
  grade = read_grade(options) catch bad { return refuse(bad.messages).code }
  budget = Budget {}.times(options.effort)
  save_to = options.save?.path()
  exit = {
    if save_to is some(path) { saving.check_target(path, options.file.path(), grade) }
    plan_and_print(grade, budget, options.seed, save_to)
  } catch e {
    return match e {
      saving.Refusal(refusal) => refuse([refusal.message]).code
      ReportLost(lost) => explain_lost_report(lost.cause, was_saving: save_to is not none).code
      io.Error(error) => explain_failed_save(error).code
    }
  }

  exit.code
}

fn read_grade(options: Options) -> Grade {
  claim if succeeds {
    any io.read_text(path, _) returned text {
      any roster.read(given, known, named) returned listed {
        identical(path, options.file.path())
          and given == text
          and known == result.classes
          and named == options.spread
          and result.children == listed.children
          and result.requests == listed.requests
          and result.spread_columns == listed.spread_columns
      }
    }
  }

  claim if succeeds {
    any classes.read(words) returned given { words == options.classes and result.classes == given }
  }

  claim if succeeds and options.from is none { result.earlier is none }
  claim if succeeds and options.from is some(file) {
    any read_earlier(path, named, known) returned lists {
      identical(path, file.path())
        and named == result.children
        and known == result.classes
        and result.earlier == lists
    }
  }

  next_year = classes.read(options.classes) catch bad { fail BadInput { messages: [bad.message] } }
  contents = read_text(options.file.path())
  listed = roster.read(contents, next_year, options.spread) catch mistakes {
    fail BadInput { messages: mistakes.lines() }
  }

  earlier: Earlier? = if options.from is some(file) {
    read_earlier(file.path(), listed.children, next_year)
  } else {
    none
  }

  Grade {
    children: listed.children,
    requests: listed.requests,
    classes: next_year,
    spread_columns: listed.spread_columns,
    earlier,
  }
}

fn read_earlier(path: Path, children: [Child], next_year: [Class]) -> Earlier {
  claim if succeeds {
    any io.read_text(read, _) returned text {
      any saved_lists.read(given, named, known) returned lists {
        identical(read, path)
          and given == text
          and named == children
          and known == next_year
          and result == lists
      }
    }
  }

  text = read_text(path)
  saved_lists.read(text, children, next_year) catch mistakes {
    fail BadInput { messages: mistakes.lines().map(line => "{path.display()}: {line}") }
  }
}

fn read_text(path: Path) -> Text {
  io.read_text(path) catch e {
    advice = if e.reason is :not_utf8 {
      "; save it from your spreadsheet as \"CSV UTF-8\""
    } else {
      ""
    }

    fail BadInput { messages: ["{e.unquoted()}{advice}"] }
  }
}

fn plan_and_print(grade: Grade, budget: Budget, seed: Int, save_to: Path?) -> Exit {
  // What's printed is exactly a report that shows a placement of this grade.
  claim if succeeds and result == :placed {
    any report.of_placement(placement) returned sections {
      placement.grade == grade
        and report.shows(sections, placement)
        and (placement.moved().is_empty() or not is_possible_without_moves(grade))
        and io.printed() == as_printed(report.lines_of(sections))
    }
  }

  // The verdict "impossible" is true, and what's printed is a true count of seats or a real
  // conflict.
  claim if succeeds and result == :impossible {
    not is_possible(grade, grade.requests)
      and ((any report.of_grade_too_large(_, seats) returned said {
        seats == grade.classes.sum(class => class.limit)
          and report.shows_grade_too_large(said, grade, seats)
          and io.printed() == as_printed(said)
      })
        or (any report.of_shortage(_, found) returned said {
          is_shortage_in(grade, found)
            and report.shows_shortage(said, grade, found)
            and io.printed() == as_printed(said)
        })
        or any report.of_conflict(_, found) returned said {
          is_conflict_in(grade, found)
            and report.shows_conflict(said, grade, found)
            and io.printed() == as_printed(said)
        })
  }

  claim if succeeds and result != :placed and result != :impossible { io.printed() == [] }

  // A run without lists writes nothing, and what's saved is the placement that's shown.
  claim before save_and_print(saved, _, _) {
    any report.of_placement(shown) returned _ { shown == saved }
  }

  (lines, exit) = match planner.plan(grade, budget, seed) {
    :placed(placement) => {
      lines = report.of_placement(placement).lines()
      if save_to is some(path) {
        save_and_print(placement, path, lines)
      } else {
        print_lines(lines)
      }

      return :placed
    }
    :grade_too_large(seats) => (report.of_grade_too_large(grade, seats), Exit.impossible)
    :classes_oversubscribed(found) => (report.of_shortage(grade, found), Exit.impossible)
    :conflicting(conflict) => (report.of_conflict(grade, conflict), Exit.impossible)
    :undecided => {
      complain("gave up before finding lists or a conflict; try --effort 10, or fewer requests")
      return :undecided
    }
    :unsure_of_moves => {
      complain(
        "gave up before finding out whether anyone has to move; try --effort 10, or fewer requests"
      )
      return :undecided
    }
  }

  print_lines(lines)
  exit
}

fn refuse(messages: [Text]) -> Exit {
  for message in messages { complain(message) }
  :bad_input
}

// A closed pipe, as after `| head`, is only mentioned if it cost the save.
fn explain_lost_report(cause: io.Error, was_saving: Bool) -> Exit {
  is_closed = cause.reason is :closed
  if not is_closed { complain("the report is incomplete: {cause.unquoted()}") }
  if was_saving { complain("the lists weren't saved, as the report was lost") }
  if is_closed { :pipe_closed } else { :output_lost }
}

fn explain_failed_save(cause: io.Error) -> Exit {
  complain("the lists weren't saved: {cause.unquoted()}")
  :output_lost
}

fn complain(message: Str) { Log.line("classlists: {system.unquoted_line(message)}") }
