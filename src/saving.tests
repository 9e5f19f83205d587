// These tests run the real main on a simulated machine.
import server/scenarios { check_all_or_nothing, read_file, run_command, start_command, write_file }
import ./scenes { five, printed, refusal, save_spring, spring, spring_lists, with_file }

test "saves the lists that it prints" with scenarios {
  expected = """
    Ms Ito: 4 children, limit 4
      Name  Reading  Support  Chosen friends here
      Ava   low               Ben
      Ben   high              Ava
      Bob   low               Ava
      Cal   high              Bob

    Mr Ray: 3 children, limit 3
      Name  Reading  Support  Chosen friends here
      Dee   low               Eve
      Eve   high              Dee
      Fay   low               Eve

    Balance
                    Ms Ito  Mr Ray  Total
      Children           4       3      7
      Reading low        2       2      4
      Reading high       2       1      3

    Placed without a chosen friend: 0 of the 7 who chose
    """
  with_file(spring, () => {
    expect run_command(save_spring) == printed(expected)
    expect read_file("lists.csv") == spring_lists
  })
}

test "earlier lists are replaced, however a spreadsheet left them" with scenarios {
  earlier = each(
    concat(["name,class\n"]),
    concat(["name,class\nOld,Gone\nOld\n"]),
    concat(["\u{feff}\r\nClass;NAME;\r\nGone;Old;\r\n"]),
    concat(["name,class\nZo", [u8(0xeb)], ",Gone\n"]),
  )
  with_file(spring, () => {
    write_file("lists.csv", earlier)
    expect run_command(save_spring).exit_code == 0
    expect read_file("lists.csv") == spring_lists
  })
}

test "another column isn't saved, and saved lists can't have one" with scenarios {
  with_file("name,class,Gender\nAva,Class 1,F\n", () => {
    spread = "--spread class --spread Gender"
    expect run_command("grade.csv Oak=1 {spread} --save lists.csv").exit_code == 0
    expect read_file("lists.csv") == "name,class\nAva,Oak\n"
    expect run_command("grade.csv 1 {spread} --from grade.csv")
      == refusal(`classlists: grade.csv: row 1: "Gender" isn't one of the headings: name, class`)
    expect run_command("lists.csv 1 --spread class --save grade.csv").exit_code == 2
  })
}

// Files that are never replaced

test "a file that isn't saved lists is refused by name, and left as it is" with scenarios {
  other = each(
    "",
    "Dear parents,\n",
    "name\nAva\n",
    "class\nMs Ito\n",
    "name,class,notes\nAva,Ms Ito,\n",
    "name,class,class\n",
    "name,class,\nAva,Ms Ito,call home\n",
    "name,class\nAva,Ms Ito,call home\n",
    "name,class\nAva,\"Ms Ito,call home\n",
  )
  with_file(spring, () => {
    write_file("lists.csv", other)
    ended = run_command("grade.csv {each("4 3", "1 1")} --save lists.csv")
    expect ended.exit_code == 2 and ended.stdout == "" and ended.stderr.contains("lists.csv")
    expect read_file("lists.csv") == other
  })
}

test "the grade's own file is never saved over" with scenarios {
  advice = "--save only replaces a file with just the headings name and class"
  with_file(spring, () => {
    expect run_command("grade.csv 'Ms Ito=4' 'Mr Ray=3' --save grade.csv")
      == refusal("classlists: grade.csv holds something other than saved lists; {advice}")
    expect read_file("grade.csv") == spring
  })
}

test "the grade's own file is kept even if it has just the headings of saved lists" with scenarios {
  (text, limits) = each((spring_lists, "4 3"), ("name,class\nAva,Oak\nBen,Elm\n", "2 2"))
  with_file(text, () => {
    expect run_command("grade.csv {limits} --spread class --save grade.csv")
      == refusal("classlists: grade.csv is the grade's own file; give --save another name")
    expect read_file("grade.csv") == text
  })
}

// Runs that go wrong

test "a run without lists writes nothing" with scenarios {
  (limits, code) = each(("3 1", 1), ("2 2 2", 1), ("0", 2))
  with_file(five, () => {
    write_file("old.csv", spring_lists)
    for name in ["old.csv", "new.csv"] {
      expect run_command("grade.csv {limits} --save {name}").exit_code == code
    }

    expect read_file("old.csv") == spring_lists and read_file("new.csv") is none
  })
}

test "lists aren't saved if their report is lost" with scenarios {
  with_file(spring, () => {
    process = start_command(save_spring)
    process.close_output()
    expect process.wait_for_exit(1m) == 141
    expect read_file("lists.csv") is none
  })
}

test "a kill, a power loss or a failing disk leaves the old lists or the new" with scenarios {
  with_file("name\nAva\n", () => {
    write_file("lists.csv", spring_lists)
    check_all_or_nothing("grade.csv 1 --save lists.csv")
  })
}
