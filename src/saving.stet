// Saves the lists, with every guard against destroying anything but earlier lists. The target is
// checked before the planning, again before the save, and once more before it's replaced.
import io
import ./grade { Grade }
import ./output { as_printed, print_lines }
import ./placement { Placement }
import ./saved_lists

// The file that's to be saved over holds something else, or can't be seen not to.
pub data Refusal { message: Text }

// Refuses a target that mustn't be replaced, before any time is spent on planning.
pub fn check_target(path: Path, grade_file: Path, grade: Grade) {
  // The grade's own file is refused either way, and this condition only picks the refusal. With no
  // spread column it has no "class" heading, so check_replaceable refuses it as something else.
  may_pass_for_lists = not grade.spread_columns.is_empty()
  if may_pass_for_lists and io.is_same_file(grade_file, path) {
    fail Refusal { message: "{path.display()} is the grade's own file; give --save another name" }
  }

  check_replaceable(path)
}

// The new file only takes the old one's place once the report is out, so that no move is saved
// without having been named. A file that can't even be begun fails before there's a report.
pub fn save_and_print(placement: Placement, path: Path, lines: [Text]) {
  claim if succeeds { io.printed() == as_printed(lines) }
  claim never uses files except [files.read, io.save_with]
  claim before io.save_with(saved, _, _) {
    last check_replaceable(checked) returned _ and identical(checked, saved)
  }

  check_replaceable(path)  // The planning took a while, and so may the printing.
  io.save_with(path, add => {
    add(saved_lists.as_csv(placement))
    print_lines(lines)
    check_replaceable(path)
  })
}

fn check_replaceable(path: Path) {
  claim if succeeds {
    (any io.stat(seen) returned none { identical(seen, path) })
      or any io.read(seen, _) returned contents {
        any saved_lists.holds_only_lists(judged) returned true {
          identical(seen, path) and judged == contents
        }
      }
  }

  stat = io.stat(path) else return
  is_lists = stat.kind == :file and saved_lists.holds_only_lists(io.read(path) catch e {
    fail Refusal { message: "{e.unquoted()}; --save only replaces a file that it can read" }
  })

  if not is_lists {
    advice = "--save only replaces a file with just the headings name and class"
    fail Refusal { message: "{path.display()} holds something other than saved lists; {advice}" }
  }
}
