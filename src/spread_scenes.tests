// These tests run the real main with --spread, on a simulated machine.
import server/scenarios { run_command, write_file }
import ./scenes { expect_report, printed, refusal, with_file }

// Columns that are spread

test "another column is spread, and shown only in the balance table" with scenarios {
  text = """
    name,Gender,friends
    Abe,M,Ben
    Ben,m,Abe
    Cat,F,Dee
    Dee,f,Cat
    Eli,M,Fay
    Fay, F,Eli
    """
  expected = """
    Ms Ito: 4 children, limit 4
      Name  Reading  Support  Chosen friends here
      Abe                     Ben
      Ben                     Abe
      Cat                     Dee
      Dee                     Cat

    Mr Ray: 2 children, limit 2
      Name  Reading  Support  Chosen friends here
      Eli                     Fay
      Fay                     Eli

    Balance
                 Ms Ito  Mr Ray  Total
      Children        4       2      6
      Gender: M       2       1      3
      Gender: F       2       1      3

    Placed without a chosen friend: 0 of the 6 who chose
    """
  expect_report(text, "grade.csv 'Ms Ito=4' 'Mr Ray=2' --spread Gender", expected)
}

test "friends give way to another column's range" with scenarios {
  text = """
    name,gender,friends
    Ava,girl,Bea
    Bea,girl,Ava
    Cat,girl,Bea
    Dee,girl,Bea
    Eve,girl,Ava
    Fay,girl,Cat
    Gus,boy,Hal
    Hal,boy,Gus
    Ian,boy,Hal
    Jon,boy,Hal
    Kit,boy,Ian
    Leo,boy,Jon
    Max,boy,Ian
    """
  expected = """
    Ms Ito: 7 children, limit 7
      Name  Reading  Support  Chosen friends here
      Ava                     Bea
      Bea                     Ava
      Dee                     Bea
      Eve                     Ava
      Ian
      Kit                     Ian
      Max                     Ian

    Mr Ray: 6 children, limit 6
      Name  Reading  Support  Chosen friends here
      Cat
      Fay                     Cat
      Gus                     Hal
      Hal                     Gus
      Jon                     Hal
      Leo                     Jon

    Balance
                    Ms Ito  Mr Ray  Total
      Children           7       6     13
      gender: girl       4       2      6
      gender: boy        3       4      7

    Placed without a chosen friend: 2 of the 13 who chose
      Cat (Mr Ray) chose Bea (Ms Ito)
      Ian (Ms Ito) chose Hal (Mr Ray)
    """
  expect_report(text, "grade.csv 'Ms Ito=7' 'Mr Ray=6' --spread gender", expected)
}

test "other columns' rows follow the rest, in the file's order" with scenarios {
  text = """
    This year,name,reading,support,friends,Bus,Lunch,notes
    "Oak, upstairs",Ava,low,IEP,Ben,,,new
    Elm,Ben,high,,Ava; Cal,no,,
    "Oak, upstairs",Cal,low,ELL,Dee; Ben,yes,,
    Elm,Dee,high,,Cal; Eve,No,,
    Elm,Eve,low,,Fay,yes,,twin
    ,Fay,high,ELL,Eve; Gus,no,,
    "oak, upstairs",Gus,high,,Ava; Fay,yes,,
    """
  expected = """
    Ms Ito: 4 children, limit 4
      Name  Reading  Support  Chosen friends here
      Ava   low      IEP      Ben
      Ben   high              Ava; Cal
      Cal   low      ELL      Dee; Ben
      Dee   high              Cal

    Mr Ray: 3 children, limit 3
      Name  Reading  Support  Chosen friends here
      Eve   low               Fay
      Fay   high     ELL      Eve; Gus
      Gus   high              Fay

    Balance
                                Ms Ito  Mr Ray  Total
      Children                       4       3      7
      Reading low                    2       1      3
      Reading high                   2       2      4
      Support: ELL                   1       1      2
      Support: IEP                   1       0      1
      Any support                    2       1      3
      This year: Oak, upstairs       2       1      3
      This year: Elm                 2       1      3
      This year not given            0       1      1
      Bus: no                        2       1      3
      Bus: yes                       1       2      3
      Bus not given                  1       0      1

    Placed without a chosen friend: 0 of the 7 who chose
    """
  spread = "--spread 'This year' --spread Bus --spread Lunch"
  expect_report(text, "grade.csv 'Ms Ito=4' 'Mr Ray=3' {spread}", expected)
}

test "columns are named in any case and order, and may hold children's names" with scenarios {
  text = """
    name,Teacher,Gender,friends,notes,apart
    Taylor,Morgan,F,Morgan,"shy, quiet
    likes art, music",Dee
    Morgan,Taylor,M,Cal,,
    Cal,Lee,M,Taylor,,
    Dee,Morgan,F,Eli,,
    Eli,Taylor,M,Dee,,
    """
  expected = """
    Ms Ito: 3 children, limit 3
      Name    Reading  Support  Chosen friends here
      Taylor                    Morgan
      Morgan                    Cal
      Cal                       Taylor

    Mr Ray: 2 children, limit 2
      Name  Reading  Support  Chosen friends here
      Dee                     Eli
      Eli                     Dee

    Balance
                       Ms Ito  Mr Ray  Total
      Children              3       2      5
      Teacher: Morgan       1       1      2
      Teacher: Taylor       1       1      2
      Teacher: Lee          1       0      1
      Gender: F             1       1      2
      Gender: M             2       1      3

    Placed without a chosen friend: 0 of the 5 who chose
    """
  spread = "--spread gender --spread TEACHER --spread Gender"
  expect_report(text, "grade.csv 'Ms Ito=3' 'Mr Ray=2' {spread}", expected)
}

test "a heading that ends in \", name\" doesn't make its teachers the children" with scenarios {
  text = """
    name;apart;friends;Teacher, name
    Ava;Ben;;Ito, Kim
    Ben;;;Ray, Tom
    Cal;;Ava;Ray, Tom
    """
  expected = """
    Ms Ito: 2 children, limit 2
      Name  Reading  Support  Chosen friends here
      Ava
      Cal                     Ava

    Mr Ray: 1 child, limit 1
      Name  Reading  Support  Chosen friends here
      Ben

    Balance
                               Ms Ito  Mr Ray  Total
      Children                      2       1      3
      Teacher, name: Ito, Kim       1       0      1
      Teacher, name: Ray, Tom       1       1      2

    Placed without a chosen friend: 0 of the 1 who chose

    Chose no friends: 2
      Ava
      Ben
    """
  with_file(text, () => {
    expect run_command("grade.csv 'Ms Ito=2' 'Mr Ray=1' --spread 'Teacher, name'")
      == printed(expected)
    expect run_command("grade.csv 2 1").stderr
      .starts_with(`classlists: row 1: "Teacher, name" isn't one of the headings`)
  })
}

test "newcomers even out another column, but nobody is moved for it" with scenarios {
  text = """
    name,Gender
    Ava,F
    Bea,F
    Cat,F
    Dee,F
    Eve,F
    Gus,M
    Hal,M
    Ian,M
    Jon,M
    Leo,M
    Zoe,F
    Zed,M
    """
  lists = """
    name,class
    Ava,Ms Ito
    Bea,Ms Ito
    Cat,Ms Ito
    Dee,Ms Ito
    Eve,Ms Ito
    Gus,Mr Ray
    Hal,Mr Ray
    Ian,Mr Ray
    Jon,Mr Ray
    Leo,Mr Ray
    """
  expected = """
    Ms Ito: 6 children, limit 6
      Name  Reading  Support  Chosen friends here
      Ava
      Bea
      Cat
      Dee
      Eve
      Zed

    Mr Ray: 6 children, limit 6
      Name  Reading  Support  Chosen friends here
      Gus
      Hal
      Ian
      Jon
      Leo
      Zoe

    Balance
                 Ms Ito  Mr Ray  Total
      Children        6       6     12
      Gender: F       5       1      6
      Gender: M       1       5      6

    Placed without a chosen friend: 0 of the 0 who chose

    Chose no friends: 12
      Ava
      Bea
      Cat
      Dee
      Eve
      Gus
      Hal
      Ian
      Jon
      Leo
      Zoe
      Zed

    Moved: 0

    Newly placed: 2
      Zoe (Mr Ray)
      Zed (Ms Ito)

    No longer in the grade: 0
    """
  with_file(text, () => {
    write_file("lists.csv", lists)
    expect run_command("grade.csv 'Ms Ito=6' 'Mr Ray=6' --from lists.csv --spread Gender")
      == printed(expected)
  })
}

// Columns that stop the run

test "20 values and a blank are spread, but 21 values stop the run" with scenarios {
  names = "Ava Ben Cal Dee Eve Fay Gus Hal Ivy Jon Kit Leo Mia Ned Ola Pam Quin Roy Sam Tia".words()
    .list()
  text = "name,locker\n" + List.filled_by(20, at => "{names[at]},{101 + at}\n").join("") + "Uma,"
  listed = names.map(name => "  {name}\n").join("") + "  Uma"
  expected = """
    Ms Ito: 21 children, limit 21
      Name  Reading  Support  Chosen friends here
    {listed}

    Balance
                        Ms Ito  Total
      Children              21     21
    {List.filled_by(20, at => "  locker: {101 + at}            1      1").join("\n")}
      locker not given       1      1

    Placed without a chosen friend: 0 of the 0 who chose

    Chose no friends: 21
    {listed}
    """
  problem = `the "locker" column has 21 different values, but at most 20 can be spread`
  with_file(text + "\n", () => {
    expect run_command("grade.csv 'Ms Ito=21' --spread locker") == printed(expected)

    write_file("grade.csv", text + "121\n")
    expect run_command("grade.csv 11 11 --spread locker") == refusal("classlists: row 1: {problem}")
  })
}

test "two columns with the same heading stop the run" with scenarios {
  with_file("bus,name,bus\nyes,Ava,no\nno,Ben,yes\n", () => {
    expect run_command("grade.csv 2 2 --spread bus")
      == refusal(`classlists: row 1: there are two "bus" columns`)
  })
}

test "a request under the wrong heading stops the run" with scenarios {
  (heading, request) = each(
    ("Keep apart", "Ben and Cal"),
    ("Separate from", "Benjamin"),
    ("place with", "Class 2"),
    ("keep out from", "Class 1"),
  )
  known = "name, reading, support, friends, together, apart, place in, keep out of, notes"
  advice = "correct it, remove the column, or use --spread to spread it over the classes"
  with_file("name,friends,{heading}\nAva,Ben,{request}\nBen,Ava,\nCal,,\nDee,,\n", () => {
    expect run_command("grade.csv 2 2")
      == refusal("classlists: row 1: \"{heading}\" isn't one of the headings: {known}; {advice}")
  })
}

test "a request under the wrong heading stops the run, though another column is spread"
    with scenarios {
  text = "name,Gender,friends,Keep apart\nAva,F,Ben,Ben and Cal\nBen,M,Ava,\nCal,M,,\nDee,F,,\n"
  with_file(text, () => {
    ended = run_command("grade.csv 2 2 --spread Gender")
    expect ended.exit_code == 2 and ended.stdout == ""
    expect ended.stderr.starts_with(`classlists: row 1: "Keep apart" isn't one of the headings`)
  })
}

test "naming a known heading stops the run" with scenarios {
  problem = `--spread can't name "Apart", since it's one of the known headings`
  with_file("name,apart\nAva,Ben\nBen,\n", () => {
    expect run_command("grade.csv 2 2 --spread Apart") == refusal("classlists: row 1: {problem}")
  })
}
