// These tests run the real main on a simulated machine. So do those in saving.tests, shortage.tests
// and spread_scenes.tests.
import server/scenarios { CommandResult, read_file, run_command, start_command, write_file }
import ./scenes { expect_report, five, printed, refusal, save_spring, spring_lists, with_file }

// The report

test "prints the lists and their balance, and names the child who has no friend" with scenarios {
  expected = """
    Ms Ito: 3 children, limit 3
      Name  Reading  Support   Chosen friends here
      Ann   high               Bo
      Bo    low      IEP, ELL  Cy; Ann
      Cy    high

    Class 2: 2 children, limit 2
      Name  Reading  Support  Chosen friends here
      Di    low      ELL
      Eve                     Di

    Balance
                         Ms Ito  Class 2  Total
      Children                3        2      5
      Reading low             1        1      2
      Reading high            2        0      2
      Reading not given       0        1      1
      Support: ELL            1        1      2
      Support: IEP            1        0      1
      Any support             1        1      2

    Placed without a chosen friend: 1 of the 4 who chose
      Cy (Ms Ito) chose Di (Class 2); Eve (Class 2)

    Chose no friends: 1
      Di
    """
  expect_report(five, "grade.csv 'Ms Ito=3' 2", expected)
}

test "a box that isn't ticked isn't a need" with scenarios {
  text = """
    name,reading,support,friends
    Ava,0,TRUE,Ben
    Ben,1,FALSE,Ava
    Cal,1,FALSE,Ava
    Dee,0,False,Eve
    Eve,1,TRUE,Dee
    """
  expected = """
    Class 1: 3 children, limit 3
      Name  Reading  Support  Chosen friends here
      Ava   0        TRUE     Ben
      Ben   1                 Ava
      Cal   1                 Ava

    Class 2: 2 children, limit 2
      Name  Reading  Support  Chosen friends here
      Dee   0                 Eve
      Eve   1        TRUE     Dee

    Balance
                     Class 1  Class 2  Total
      Children             3        2      5
      Reading 0            1        1      2
      Reading 1            2        1      3
      Support: TRUE        1        1      2

    Placed without a chosen friend: 0 of the 5 who chose
    """
  expect_report(text, "grade.csv 3 2", expected)
}

test "N and 0 are no need under support, though N is a level under reading" with scenarios {
  text = """
    name,reading,support,friends
    Ava,N,IEP,Ben
    Ben,M,N,Ava
    Cal,N,0,Ava
    Dee,M,ELL; n,Eve
    Eve,N,FALSE,Dee
    """
  expected = """
    Class 1: 3 children, limit 3
      Name  Reading  Support  Chosen friends here
      Ava   N        IEP      Ben
      Ben   M                 Ava
      Cal   N                 Ava

    Class 2: 2 children, limit 2
      Name  Reading  Support  Chosen friends here
      Dee   M        ELL      Eve
      Eve   N                 Dee

    Balance
                    Class 1  Class 2  Total
      Children            3        2      5
      Reading M           1        1      2
      Reading N           2        1      3
      Support: ELL        0        1      1
      Support: IEP        1        0      1
      Any support         1        1      2

    Placed without a chosen friend: 0 of the 5 who chose
    """
  expect_report(text, "grade.csv 3 2", expected)
}

test "six reading levels make the five evenest bands" with scenarios {
  names = "Ava Ben Cal Dee Eve Fay Gus Hal Ivy Jon Kit Leo Mia Ned".words().list()
  levels = [3, 1, 4, 2, 6, 3, 5, 4, 3, 2, 4, 5, 3, 4]
  text = "name,reading\n" + List.filled_by(14, at => "{names[at]},{levels[at]}\n").join("")
  expected = """
    Ms Ito: 14 children, limit 14
      Name  Reading  Support  Chosen friends here
    {List.filled_by(14, at => "  {names[at]}   {levels[at]}").join("\n")}

    Balance
                      Ms Ito  Total
      Children            14     14
      Reading 1            1      1
      Reading 2            2      2
      Reading 3            4      4
      Reading 4            4      4
      Reading 5 to 6       3      3

    Placed without a chosen friend: 0 of the 0 who chose

    Chose no friends: 14
    {names.map(name => "  {name}").join("\n")}
    """
  expect_report(text, "grade.csv 'Ms Ito=14'", expected)
}

test "a name can't add a line to the report, or a column to its row" with scenarios {
  with_file("name\n\"Ann \t Lee\"\n", () => {
    expect run_command("grade.csv 2").stdout.lines()[2] == "  Ann Lee"

    write_file("wrapped.csv", "name,notes\n\"Ann\nLee\",\n")
    expect run_command("wrapped.csv 'Ms\nIto=2'").stdout
        .lines()[..3]
        .map(line => line.words().list()[..2].join(" "))
      == ["Ms Ito:", "Name Reading", "Ann Lee"]

    write_file("escape.csv", "name\nAnn\u{1b}[2K\n")
    expect run_command("escape.csv 2").exit_code == 2
  })
}

test "a reader that goes away ends the tool with 141" with scenarios {
  with_file(five, () => {
    process = start_command("grade.csv 3 2")
    process.close_output()
    expect process.wait_for_exit(1m) == 141
  })
}

test "a file with tabs, a blank row and names that are typed two ways is reported" with scenarios {
  text = "\u{feff}Name\tReading\tSupport\tFriends\tApart\r\n"
    + "Ava O'Neil\t2.50\tnone\tlee,  bo\t\r\n"
    + "Lee, Bo\t10\tIEP\tava o’neil\t\r\n"
    + "\t\t\t\t\r\n"
    + "Cal\t2.5\t-\tDee\tEve\r\n"
    + "Dee\t10.0\tiep\tCal\t\r\n"
    + "Eve\tn/a\t\tAva O'Neil; Cal\t\r\n"
  expected = """
    Ms Ito: 3 children, limit 3
      Name        Reading  Support  Chosen friends here
      Ava O'Neil  2.5               Lee, Bo
      Lee, Bo     10       IEP      Ava O'Neil
      Eve                           Ava O'Neil

    Mr Ray: 2 children, limit 2
      Name  Reading  Support  Chosen friends here
      Cal   2.5               Dee
      Dee   10       IEP      Cal

    Balance
                         Ms Ito  Mr Ray  Total
      Children                3       2      5
      Reading 2.5             1       1      2
      Reading 10              1       1      2
      Reading not given       1       0      1
      Support: IEP            1       1      2

    Placed without a chosen friend: 0 of the 5 who chose
    """
  expect_report(text, "grade.csv 'Ms Ito=3' 'Mr Ray=2'", expected)
}

// Friends, ranges and requests

test "friends give way to a range, and those who lose theirs are named" with scenarios {
  text = """
    name,reading,friends
    Ava,low,Ben
    Ben,low,Ava
    Cal,low,Ben
    Dee,low,Ben
    Eve,low,Ava
    Fay,low,Cal
    Gus,high,Hal
    Hal,high,Gus
    Ivy,high,Hal
    Jon,high,Hal
    Kit,high,Ivy
    Leo,high,Jon
    Mia,high,Ivy
    """
  expected = """
    Class 1: 7 children, limit 7
      Name  Reading  Support  Chosen friends here
      Ava   low               Ben
      Ben   low               Ava
      Dee   low               Ben
      Eve   low               Ava
      Ivy   high
      Kit   high              Ivy
      Mia   high              Ivy

    Class 2: 6 children, limit 6
      Name  Reading  Support  Chosen friends here
      Cal   low
      Fay   low               Cal
      Gus   high              Hal
      Hal   high              Gus
      Jon   high              Hal
      Leo   high              Jon

    Balance
                    Class 1  Class 2  Total
      Children            7        6     13
      Reading low         4        2      6
      Reading high        3        4      7

    Placed without a chosen friend: 2 of the 13 who chose
      Cal (Class 2) chose Ben (Class 1)
      Ivy (Class 1) chose Hal (Class 2)
    """
  expect_report(text, "grade.csv 7 6", expected)
}

test "a count that's in range isn't evened out at a friend's cost" with scenarios {
  text = """
    name,support,friends
    Ava,ELL,Ben
    Ben,ELL,Cal
    Cal,ELL,Dee
    Dee,ELL,Fay
    Eve,ELL,Hal
    Fay,,Gus
    Gus,,Ava
    Hal,,Ivy
    Ivy,,Jon
    Jon,,Eve
    """
  expected = """
    Class 1: 6 children, limit 6
      Name  Reading  Support  Chosen friends here
      Ava            ELL      Ben
      Ben            ELL      Cal
      Cal            ELL      Dee
      Dee            ELL      Fay
      Fay                     Gus
      Gus                     Ava

    Class 2: 4 children, limit 4
      Name  Reading  Support  Chosen friends here
      Eve            ELL      Hal
      Hal                     Ivy
      Ivy                     Jon
      Jon                     Eve

    Balance
                    Class 1  Class 2  Total
      Children            6        4     10
      Support: ELL        4        1      5

    Placed without a chosen friend: 0 of the 10 who chose
    """
  expect_report(text, "grade.csv 6 4", expected)
}

test "a smaller class has a lower range" with scenarios {
  text = """
    name,support,friends
    Ava,ELL,Ben
    Ben,ELL,Ava
    Cal,ELL,Ava
    Dee,ELL,Cal
    Eve,ELL,Ben
    Fay,,Cal
    Gus,,Hal
    Hal,,Gus
    Ivy,,Hal
    Jon,,Ivy
    """
  expected = """
    Class 1: 6 children, limit 6
      Name  Reading  Support  Chosen friends here
      Ava            ELL      Ben
      Ben            ELL      Ava
      Eve            ELL      Ben
      Gus                     Hal
      Hal                     Gus
      Ivy                     Hal

    Class 2: 4 children, limit 4
      Name  Reading  Support  Chosen friends here
      Cal            ELL
      Dee            ELL      Cal
      Fay                     Cal
      Jon

    Balance
                    Class 1  Class 2  Total
      Children            6        4     10
      Support: ELL        3        2      5

    Placed without a chosen friend: 2 of the 10 who chose
      Cal (Class 2) chose Ava (Class 1)
      Jon (Class 2) chose Ivy (Class 1)
    """
  expect_report(text, "grade.csv 6 4", expected)
}

test "a count that requests force out of range comes as near as it can" with scenarios {
  text = """
    name,support,friends,apart
    Ava,IEP,Eve,
    Ben,IEP,Eve,
    Cal,IEP,Ava,
    Dee,IEP,Cal,
    Eve,IEP,Fay,
    Fay,IEP,Dee,
    Gus,IEP,Dee,
    Hal,,Kit,Ava; Ben; Cal; Dee; Eve; Fay
    Ivy,,Leo,
    Jon,,Kit,
    Kit,,Mia,
    Leo,,Ivy,
    Mia,,Leo,
    """
  expected = """
    Class 1: 7 children, limit 7
      Name  Reading  Support  Chosen friends here
      Gus            IEP
      Hal                     Kit
      Ivy                     Leo
      Jon                     Kit
      Kit                     Mia
      Leo                     Ivy
      Mia                     Leo

    Class 2: 6 children, limit 6
      Name  Reading  Support  Chosen friends here
      Ava            IEP      Eve
      Ben            IEP      Eve
      Cal            IEP      Ava
      Dee            IEP      Cal
      Eve            IEP      Fay
      Fay            IEP      Dee

    Balance
                    Class 1  Class 2  Total
      Children            7        6     13
      Support: IEP        1        6      7

    Placed without a chosen friend: 1 of the 13 who chose
      Gus (Class 1) chose Dee (Class 2)
    """
  expect_report(text, "grade.csv 7 6", expected)
}

test "a class request is kept, though it costs a friend" with scenarios {
  text = """
    name,reading,support,friends,Place In,keep out of
    Ava,low,IEP,Ben,mr ray,
    Ben,high,,Ava; Cal,,Mr Ray
    Cal,low,,Ben,,
    Dee,high,,Eve,,
    Eve,low,,Dee,,
    Fay,high,,Cal,,
    """
  expected = """
    Ms Ito: 3 children, limit 3
      Name  Reading  Support  Chosen friends here
      Ben   high              Cal
      Cal   low               Ben
      Fay   high              Cal

    Mr Ray: 3 children, limit 3
      Name  Reading  Support  Chosen friends here
      Ava   low      IEP
      Dee   high              Eve
      Eve   low               Dee

    Balance
                    Ms Ito  Mr Ray  Total
      Children           3       3      6
      Reading low        1       2      3
      Reading high       2       1      3
      Support: IEP       0       1      1

    Placed without a chosen friend: 1 of the 6 who chose
      Ava (Mr Ray) chose Ben (Ms Ito)
    """
  expect_report(text, "grade.csv 'Ms Ito=3' 'Mr Ray=3'", expected)
}

// Impossible grades

test "prints the requests that conflict, and no lists" with scenarios {
  expected = """
    No lists are possible. With 3 classes of at most 2, 2, 2, these requests conflict:
      Ann and Bo must be together
      Bo and Cy must be together
    Dropping any one of them ends this conflict, though there may be others.
    """
  expect_report(five, "grade.csv 2 2 2", expected, exit_code: 1)
}

test "a conflict shows class requests after its pairs" with scenarios {
  text = """
    name,together,place in,keep out of
    Ava,,Mr Ray; Ms Ito,
    Ben,Ava,,Mr Ray; Ms Ito
    Cal,,Class 3,
    Dee,,,
    """
  expected = """
    No lists are possible. With 3 classes of at most 3, 3, 3, these requests conflict:
      Ava and Ben must be together
      Ava must be in Ms Ito or Mr Ray
      Ben must not be in Ms Ito
      Ben must not be in Mr Ray
    Dropping any one of them ends this conflict, though there may be others.
    """
  expect_report(text, "grade.csv 'Ms Ito=3' 'Mr Ray=3' 3", expected, exit_code: 1)
}

test "says when there are too few seats, even if requests conflict too" with scenarios {
  (text, limits) =
    each((five, "3 1"), ("name,apart\nAva,Ben\nBen,Cal\nCal,Ava\nDee,\nEve,\n", "2 2"))
  expected = """
    No lists are possible. There are 5 children, but the classes can only hold 4.
    Raise a limit or add a class.
    """
  expect_report(text, "grade.csv {limits}", expected, exit_code: 1)
}

// Mistakes in the input

test "bad input exits with 2, and prints no lists" with scenarios {
  with_file("name,apart\nAnn,Bob\nBo,\n", () => {
    expect run_command("grade.csv 2 2")
      == refusal(`classlists: row 2: "Bob", under apart, isn't in the name column`)
    expect run_command("grade.csv 0")
      == refusal(`classlists: "0" needs a limit of 1 or more, as in 24 or "Room 9=24"`)
    expect run_command("other.csv 2") == refusal("classlists: other.csv: no such file or folder")
    expect run_command("grade.csv").exit_code == 2
    expect run_command("grade.csv 2 --effort 0").exit_code == 2

    write_file("latin.csv", concat(["name\nZo", [u8(0xeb)]]))
    expect run_command("latin.csv 2").stderr.contains("CSV UTF-8")
  })
}

test "two children with the same name stop the run" with scenarios {
  advice = "add a surname to tell them apart"
  with_file("name,friends\nAva Lee,Ben\nBen,\nava  lee,\n", () => {
    expect run_command("grade.csv 2 2")
      == refusal("classlists: row 4: \"ava lee\" is also in row 2; {advice}")
  })
}

test "an unknown class stops the run" with scenarios {
  with_file("name,keep out of\nAva,\nBen,Ms Itto\nCal,\n", () => {
    expect run_command("grade.csv 'Ms Ito=2' 'Mr Ray=2'") == refusal(
      `classlists: row 3: "Ms Itto", under keep out of, isn't one of the classes: Ms Ito; Mr Ray`
    )
  })
}

test "ditto marks stop the run, and don't cost a child" with scenarios {
  with_file("name,notes,apart\nAva,front seat,\nBen,\",Cy\nCy,\",\nDi,,\n", () => {
    ended = run_command("grade.csv 2 2")
    expect ended.exit_code == 2 and ended.stdout == ""
    expect ended.stderr.starts_with("classlists: row 3: the cell under notes seems to run on")
  })
}

test "stray quotes around a comma stop the run, and don't cost a child" with scenarios {
  (text, heading) = each(
    ("name,notes,apart\nAva,\"shy, quiet,Cal\nBen,4 ft 2\",\nCal,,\nDee,,\n", "notes"),
    ("name,support\nAva,\"IEP, ELL\nBen,ELL\"\nCal,\nDee,\n", "support"),
  )
  with_file(text, () => {
    ended = run_command("grade.csv 2 2")
    expect ended.exit_code == 2 and ended.stdout == ""
    expect ended.stderr.starts_with("classlists: row 2: the cell under {heading} seems to run on")
  })
}

test "a second row of headings stops the run, and isn't a child" with scenarios {
  (text, row) = each(
    ("name,support\nAva,IEP\nBen,\nName,Support\nCal,\nDee,IEP\n", 4),
    ("name,notes\nAva,new\nBen,twin\n\nnotes,name\nquiet,Cal\nmoving,Dee\n", 5),
  )
  advice = "keep one row of them, with every child's cells in its order"
  with_file(text, () => {
    expect run_command("grade.csv 3 3")
      == refusal("classlists: row {row}: it seems to repeat the headings; {advice}")
  })
}

// Revising

fn expect_revision(grade: Str, lists: Str, classes: Str, expected: CommandResult) {
  with_file(grade, () => {
    write_file("lists.csv", lists)
    expect run_command("grade.csv {classes} --from lists.csv") == expected
  })
}

test "revises saved lists in place, and names who came and who left" with scenarios {
  august = """
    name,reading,friends
    Ava,low,Ben
    Ben,high,Ava
    Cal,high,Dee
    Dee,low,Eve
    Eve,high,Dee
    Fay,low,Ava
    Zed,low,Ben
    """
  expected = """
    Ms Ito: 4 children, limit 4
      Name  Reading  Support  Chosen friends here
      Ava   low               Ben
      Ben   high              Ava
      Cal   high
      Zed   low               Ben

    Mr Ray: 3 children, limit 3
      Name  Reading  Support  Chosen friends here
      Dee   low               Eve
      Eve   high              Dee
      Fay   low

    Balance
                    Ms Ito  Mr Ray  Total
      Children           4       3      7
      Reading low        2       2      4
      Reading high       2       1      3

    Placed without a chosen friend: 2 of the 7 who chose
      Cal (Ms Ito) chose Dee (Mr Ray)
      Fay (Mr Ray) chose Ava (Ms Ito)

    Moved: 0

    Newly placed: 1
      Zed (Ms Ito)

    No longer in the grade: 1
      Bob
    """
  with_file(august, () => {
    write_file("lists.csv", spring_lists)
    expect run_command("{save_spring} --from lists.csv") == printed(expected)
    expect read_file("lists.csv") == spring_lists.replace("Bob,Ms Ito\n", "") + "Zed,Ms Ito\n"
  })
}

test "a new request moves the fewest children, and names them" with scenarios {
  text = """
    name,friends,apart
    Ava,Cal,Ben
    Ben,Eve,
    Cal,Ava,
    Dee,Ava,
    Eve,Fay,
    Fay,Eve,
    """
  lists = """
    Name,Class
    Fay,Mr Ray
    Eve,Mr Ray
    Dee,mr ray
    ava,Ms Ito
    Ben,Ms Ito
    Cal,Ms Ito
    """
  expected = """
    Ms Ito: 3 children, limit 3
      Name  Reading  Support  Chosen friends here
      Ava                     Cal
      Cal                     Ava
      Dee                     Ava

    Mr Ray: 3 children, limit 3
      Name  Reading  Support  Chosen friends here
      Ben                     Eve
      Eve                     Fay
      Fay                     Eve

    Balance
                Ms Ito  Mr Ray  Total
      Children       3       3      6

    Placed without a chosen friend: 0 of the 6 who chose

    Moved: 2
      Ben (Ms Ito to Mr Ray)
      Dee (Mr Ray to Ms Ito)

    Newly placed: 0

    No longer in the grade: 0
    """
  expect_revision(text, lists, "'Ms Ito=3' 'Mr Ray=3'", printed(expected))
}

const six = """
  name,reading,friends
  Ava,low,Ben
  Ben,high,Ava
  Cal,low,Dee
  Dee,high,Eve
  Eve,low,Dee
  Fay,high,Eve
  """

test "a class that's added stays empty if nobody has to move" with scenarios {
  lists = "name,class\nAva,Ms Ito\nBen,Ms Ito\nCal,Ms Ito\nDee,Mr Ray\nEve,Mr Ray\nFay,Mr Ray\n"
  expected = """
    Ms Ito: 3 children, limit 3
      Name  Reading  Support  Chosen friends here
      Ava   low               Ben
      Ben   high              Ava
      Cal   low

    Mr Ray: 3 children, limit 3
      Name  Reading  Support  Chosen friends here
      Dee   high              Eve
      Eve   low               Dee
      Fay   high              Eve

    Ms Diaz: 0 children, limit 3

    Balance
                    Ms Ito  Mr Ray  Ms Diaz  Total
      Children           3       3        0      6
      Reading low        2       1        0      3
      Reading high       1       2        0      3

    Placed without a chosen friend: 1 of the 6 who chose
      Cal (Ms Ito) chose Dee (Mr Ray)

    Moved: 0

    Newly placed: 0

    No longer in the grade: 0
    """
  expect_revision(six, lists, "'Ms Ito=3' 'Mr Ray=3' 'Ms Diaz=3'", printed(expected))
}

test "a lower limit moves one child, and a blank class is placed afresh" with scenarios {
  lists = "name,class\nAva,Ms Ito\nBen,Ms Ito\nCal,Ms Ito\nDee,Mr Ray\nEve,Mr Ray\nFay,\n"
  expected = """
    Ms Ito: 2 children, limit 2
      Name  Reading  Support  Chosen friends here
      Ava   low               Ben
      Ben   high              Ava

    Mr Ray: 4 children, limit 4
      Name  Reading  Support  Chosen friends here
      Cal   low               Dee
      Dee   high              Eve
      Eve   low               Dee
      Fay   high              Eve

    Balance
                    Ms Ito  Mr Ray  Total
      Children           2       4      6
      Reading low        1       2      3
      Reading high       1       2      3

    Placed without a chosen friend: 0 of the 6 who chose

    Moved: 1
      Cal (Ms Ito to Mr Ray)

    Newly placed: 1
      Fay (Mr Ray)

    No longer in the grade: 0
    """
  expect_revision(six, lists, "'Ms Ito=2' 'Mr Ray=4'", printed(expected))
}

test "earlier lists are no part of a conflict" with scenarios {
  text = "name,together,apart\nAva,Ben,\nBen,Cal,\nCal,,Ava\nDee,,Eve\nEve,,\n"
  lists = "name,class\nAva,Ms Ito\nBen,Ms Ito\nCal,Mr Ray\nDee,Mr Ray\nEve,Mr Ray\n"
  expected = """
    No lists are possible. With 2 classes of at most 4, 4, these requests conflict:
      Ava and Ben must be together
      Ben and Cal must be together
      Ava and Cal must be apart
    Dropping any one of them ends this conflict, though there may be others.
    """
  expect_revision(text, lists, "'Ms Ito=4' 'Mr Ray=4'", printed(expected, exit_code: 1))
}

test "a mistake in the saved lists is reported by their file and row" with scenarios {
  command = "grade.csv 'Ms Ito=2' 'Mr Ray=2' --from lists.csv"
  problem = `"Mr Roy", under class, isn't one of the classes: Ms Ito; Mr Ray`
  with_file("name\nAva\nBen\nCal\n", () => {
    expect run_command(command) == refusal("classlists: lists.csv: no such file or folder")

    write_file("lists.csv", "name,class\nAva,Ms Ito\nBen,Mr Roy\nCal,\n")
    expect run_command(command) == refusal("classlists: lists.csv: row 3: {problem}")
  })
}
