import random
import ./classes as class_words
import ./grade { Grade }
import ./mistakes { Mistakes }
import ./sample_files { attribute, attributes_in, mistakes_in, retyped, three_classes }
import ./samples { apart, keep_out, place_in, together }

fn grade_columns() -> List<Column> { Column.all.filter(column => column != :class) }

test "reads children, their friends and their requests" {
  roster = read("name,friends,together,apart,notes\nAnn,Bo; Cy,,Cy,shy\nBo,,Cy,,\nCy,Ann,,,\n")
  expect roster.children.map(child => child.name) == ["Ann", "Bo", "Cy"]
  expect roster.children.map(child => child.friends) == [[1, 2], [], [0]]
  expect roster.requests == [apart(0, 2), together(1, 2)]
}

test "reads reading levels and support needs" {
  children =
    read("name,reading,support\nAnn, m ,IEP; ell\nBo,,None\nCy,n/a,\"ELL, iep, IEP\"\n").children
  expect children.map(child => child.reading?.label else "?") == ["M", "?", "?"]
  expect children.map(child => child.support) == [["IEP", "ell"], [], ["ell", "IEP"]]
}

test "reading levels have to be on one known scale" {
  expect mistakes_in("name,reading\nAnn,3\nBo,good\nCy,K\n") == [
    "3: the reading level \"good\" isn't a number, a letter, low, middle or high",
    "4: the reading level \"K\" is a letter, but the first one is a number",
  ]
}

test "a pair or a friend that's written twice counts once" {
  roster = read("name,friends,apart\nAnn,Bo;bo,Bo\nBo,,Ann\n")
  expect roster.children[0].friends == [1]
  expect roster.requests == [apart(0, 1)]
}

table Answer     | word: Str | is_need: Bool {
  no             | "no"      | false
  nothing        | "none"    | false
  not_applicable | "n/a"     | false
  dash           | "-"       | false
  n              | "n"       | false
  zero           | "0"       | false
  unticked       | "false"   | false
  yes            | "yes"     | true
  y              | "y"       | true
  one            | "1"       | true
  ticked         | "true"    | true
  plan           | "504"     | true
  phrase         | "no nuts" | true
}

test "a child has just the needs in their list that don't say no" (
  answers: List<Answer>,
  seed: u32,
) {
  cell = answers.map(answer => retyped(answer.word, seed)).join(each(";", ", "))
  needs = read("name,support\nAnn,\"{cell}\"\n").children[0].support
  expected = Set.of(answers.filter(answer => answer.is_need)).keys()
  expect needs == expected.map(answer => tidy(retyped(answer.word, seed)))
}

test "under reading, N and 0 are levels, and FALSE is a mistake" {
  level = each("N", "0")
  expect read("name,reading\nAnn,{level}\n").children[0].reading?.label == level
  expect mistakes_in("name,reading\nAnn,FALSE\n")
    == ["2: the reading level \"FALSE\" isn't a number, a letter, low, middle or high"]
}

test mistakes_in {
  ""                            => ["1: the file is empty"]
  "name,apart\n"                => ["1: there are no children below the headings"]
  "apart\nBo\n"                 => ["1: there's no \"name\" column"]
  "name,apart,Apart\nAnn,,\n"   => ["1: there are two \"apart\" columns"]
  "name,apart\nAnn,Bo,Cy\nBo\n" => ["2: it has 3 cells, but the row of headings has 2", "3: it has 1 cell, but the row of headings has 2"]
  "name,apart,\nAnn,Bo,Cy\n"    => ["2: \"Cy\" has no heading above it"]
  "name,apart\n,Ann\nAnn,\n"    => ["2: the name is blank"]
  "name\nAnn\n\nann\n"          => ["4: \"ann\" is also in row 2; add a surname to tell them apart"]
  "name\nAnn;Bo\n"              => ["2: \"Ann;Bo\" has a semicolon or a control character in it"]
  "name,apart\nAnn,Ann\n"       => ["2: \"Ann\", under apart, is this row's own child"]
}

test "a misspelled heading is refused, since its requests would be lost" {
  expect mistakes_in("name,appart\nAnn,Bo\nBo,\n")[0]
    .starts_with("1: \"appart\" isn't one of the headings: name, ")
}

// Some of the headings in any order, with name among them, and perhaps a blank one.
fn some_headings(edit rng: random.Rng) -> List<Text> {
  var headings: List<Text> = ["name"]
  for other in [
    "reading", "support", "friends", "together", "apart", "place in", "keep out of", "notes", "",
  ] {
    if rng.chance(0.4) { headings.push(other) }
  }

  rng.shuffle(edit headings)
  headings
}

// A row of headings, typed in any way, and one child below it.
fn drawn_sheet(child: Str, edit rng: random.Rng) -> Text {
  separator = [",", ";", "\t"][rng.below(3)]
  headings = some_headings(edit rng)
  seed = rng.below(1000)
  top = headings.map(heading => retyped(heading, seed))
  cells = headings.map(heading => if heading == "name" { child } else { "" })
  "{top.join(separator)}\n{cells.join(separator)}\n"
}

test "a pasted sheet is refused at its headings, whatever columns the two have" (seed: u32) {
  var rng = random.new(seed)
  first = drawn_sheet("Ann", edit rng)
  expect read(first) succeeds

  mistake = mistakes_in(first + drawn_sheet("Bo", edit rng)).first() else "none"
  expect mistake.starts_with("3: it seems to repeat the headings")
}

test "any heading is refused as a name, whatever else is on its row" (seed: u32) {
  name = retyped(each(grade_columns()).heading, seed)
  rest = each("", ",", ",IEP", ",\"\"\"\"", ",IEP,more")
  expect mistakes_in("name,support\nAnn,\n{name}{rest}\n").map(mistake => "{mistake.cut(';').0}")
    == ["3: it seems to repeat the headings"]
}

test "a heading's word may be part of a name, or be a need or a note" {
  children = read("name,support,notes\nAnn Reading,reading,name\nNames,support,notes\n").children
  expect children.map(child => child.name) == ["Ann Reading", "Names"]
}

test "every misspelled name is reported at once" {
  expect mistakes_in("name,friends,apart\nAnn,Bob,\"Bo, Cy\"\nBo,,Anne\nCy,,\n") == [
    "2: \"Bob\", under friends, isn't in the name column",
    "2: \"Bo, Cy\", under apart, isn't in the name column; put semicolons between names",
    "3: \"Anne\", under apart, isn't in the name column",
  ]
}

test "ditto marks on two rows don't swallow a child and a separation" {
  expect mistakes_in("name,notes,apart\nAva,front seat,\nBen,\",Cy\nCy,\",\nDi,,\n") == [
    "3: the cell under notes seems to run on into the rows below; remove any stray \" or ditto mark, or put the cell's text on one line",
  ]
}

test "nor do stray quotes in rows that also have the wrong number of cells" {
  text = each(
    "name,notes,apart\nBen,\"\nCy,\",Di\nDi,,\n",
    "name,notes,apart\nBen,\",Cy,\nCy,,4\",\nDi,,\n",
    "name,notes,apart\nBen,\"shy\nCy,,Di\nEve,4\",\nDi,,\n",
  )
  expect mistakes_in(text)[0].starts_with("2: the cell under notes seems to run on")
}

test "two stray quotes are refused in any column, on any two rows" {
  separator = each(",", ";", "\t")
  (opening, closing) = each(("\"", "\""), (" \" ", " \" "), ("\"shy", "4\""), ("\"", "4\""))
  order = each([0, 1, 2, 3, 4], [3, 4, 2, 1, 0], [2, 1, 0, 4, 3], [0, 3], [0])
  sheet = [
    ["name", "apart", "support", "notes", "reading"],
    ["Ann", "", "IEP", "", "1"],
    ["Bo", "Cy", "", "shy", ""],
    ["Cy", "", "", "", "2"],
  ].map(row => order.map(column => "{row[column]}"))
  expect read(sheet.map(row => row.join(separator)).join("\n")).children.size == 3

  for column in 0..order.size {
    for (first, second) in [(0, 1), (1, 2), (1, 3), (2, 3)] {
      var rows = copy sheet
      rows[first][column] = opening
      rows[second][column] = closing
      text = rows.map(row => row.join(separator)).join("\n")

      // Two quotes with nothing at all between them or beside them are just a blank row.
      is_blank = first > 0
        and rows[first..second + 1].all(row => row.join("").trim() == "\"")
        and order.size == 1
      if is_blank {
        expect read(text).children.size == 1
      } else {
        expect read(text) fails Mistakes { .. }
      }
    }
  }
}

test "ditto marks under apart don't swallow a child who shares a name with another" {
  expect mistakes_in("name;apart\nAva;Di\nBo;\"\nAva;\"\nDi;\n")
    .any(mistake => mistake.starts_with("3: the cell under apart seems to run on"))
}

fn is_refused_or_has(text: Str, child_count: Size, spread: [Text]) -> Bool {
  roster = read(text, three_classes(), spread) catch _ { return true }
  roster.children.size == child_count
}

// With so few names, two rows often have the same one, and a swallowed row looks like a request.
type Typed = Int where 0 <= it < 3
type TypedRows = List<(Typed, Typed?)> where 2 <= it.size <= 4

test "two stray quotes never cost a row, whatever the rows hold" (rows: TypedRows) {
  separator = each(",", ";", "\t")
  heading = each(grade_columns()[1..].map(column => "{column.heading}") + ["Bus"])
  spread = [heading].filter(named => named == "Bus")
  names = ["Ava", "Bo", "Cy"]
  for name_column in 0..2 {
    var sheet: List<List<Text>> = [["name", heading]]
    for (child, other) in rows {
      sheet.push([names[child], other.map(at => names[at]) else ""])
    }

    for edit row in sheet { row.swap(0, name_column) }

    for column in 0..2 {
      for second in 2..sheet.size {
        for first in 1..second {
          var slipped = copy sheet
          slipped[first][column] = "\"" + sheet[first][column]
          slipped[second][column] += "\""
          text = slipped.map(row => row.join(separator)).join("\n")
          expect is_refused_or_has(text, rows.size, spread)
        }
      }
    }
  }
}

// A quote is usually opened for a cell that has the separator in it.
test "nor do they if the cells that they're in hold separators" {
  separator = each(",", ";", "\t")
  order = each([0, 1, 2, 3, 4], [3, 4, 2, 1, 0], [2, 1, 0, 4, 3], [0, 3], [4, 0], [0])
  sheet = [
    ["name", "apart", "support", "notes", "Bus"],
    ["Ann", "", "IEP", "", "1"],
    ["Bo", "", "", "shy", ""],
    ["Cy", "", "", "", "2"],
  ].map(row => order.map(column => "{row[column]}"))
  spread = sheet[0].filter(heading => heading == "Bus")
  expect read(sheet.map(row => row.join(separator)).join("\n"), [], spread).children.size == 3

  (opened, closed) = ("{separator} more".repeat(each(0..3)), "more{separator} ".repeat(each(0..3)))
  for from in 0..order.size {
    for to in 0..order.size {
      for (first, second) in [(0, 1), (1, 2), (1, 3), (2, 3)] {
        var rows = copy sheet
        rows[first][from] = "\"shy{opened}"
        rows[second][to] = "{closed}4\""
        expect is_refused_or_has(rows.map(row => row.join(separator)).join("\n"), 3, spread)
      }
    }
  }
}

test "a ditto mark that a spreadsheet saved isn't read as a need" {
  expect mistakes_in("name,support\nAnn,IEP\nBo,\"\"\"\"\n")
    == ["3: the cell under support has a ditto mark; write out what it stands for"]
}

test "a ditto mark is refused by its row, in any column that's read, however it's typed" {
  separator = each(",", ";", "\t")
  mark =
    each("\"", " \" ", "\"\"", "''", "“", "”", "„", "’’", "\u{3003}", "\u{2033}", "-\"-", "\"; ELL")
  column = each(0..6)
  var sheet: List<List<Text>> = [
    ["name", "reading", "support", "friends", "together", "apart"],
    ["Ann", "1", "IEP", "Cy", "Cy", "Di"],
    ["Bo", "1", "IEP", "Cy", "Cy", "Di"],
    ["Cy", "", "", "", "", ""],
    ["Di", "", "", "", "", ""],
  ]
  sheet[2][column] = "\"" + mark.replace("\"", "\"\"") + "\""
  mistakes = mistakes_in(sheet.map(row => row.join(separator)).join("\n"))
  expect not mistakes.is_empty() and mistakes.all(mistake => mistake.starts_with("3: "))
}

test "quotes in a name or a need, other marks, and ditto marks under notes are let be" {
  children = read(`name,support,notes` + "\n" + `"Al ""Bud"" O'Neil","""504""; *; ✓",""""`).children
  expect children[0].name == `Al "Bud" O'Neil`
  expect children[0].support == [`"504"`, "*", "✓"]
}

test "a cell of several lines is still read if it doesn't look like rows" {
  roster = read("""
    name,apart,notes
    Ann,"Lee, Bo
    Wu, Cy","Shy, but kind.
    Sits in front, please."
    "Lee, Bo",,
    "Wu, Cy",,
    """)
  expect roster.requests == [apart(0, 1), apart(0, 2)]
}

test "it looks like rows once its first line and its last would each fill one" {
  (first, last) = (each(0..4), each(0..4))
  note = "shy" + ", more".repeat(first) + "\ntall" + ", more".repeat(last)
  text = "\"Lee, Bo\",\"{note}\",,\n"
  expect mistakes_in("name,notes,apart,support\n{text}").size == Int(first >= 2 and last >= 1)
}

// Nobody names Eve or Flo, so nothing else would notice if their rows were lost.
const typed = """
  name,notes,apart,support
  Ava,front,Di,
  Eve,,Ava;Di,IEP
  Flo,shy,Di,
  Di,,,
  """

fn is_refused_or_whole(text: Str) -> Bool {
  roster = read(text) catch _ { return true }
  roster.children.size == 4
    and roster.requests == [apart(0, 3), apart(0, 1), apart(1, 3), apart(2, 3)]
}

test "no character that's left out or put in loses a child or a request" {
  expect read(typed) succeeds
  for at in 0..typed.size {
    expect is_refused_or_whole(typed[..at] + typed[at + 1..])
    for stray in ["\"", ",", ";", "\t", "\n", "\r", " ", "x"] {
      expect is_refused_or_whole(typed[..at] + stray + typed[at..])
    }
  }
}

test "nor do two quotes, wherever they are" {
  for second in 0..=typed.size {
    for first in 0..=second {
      expect is_refused_or_whole("{typed[..first]}\"{typed[first..second]}\"{typed[second..]}")
    }
  }
}

type Pupil = Int where 0 <= it < 5

test "every pair that's written is read, and no other" (pairs: List<(Need, Pupil, Pupil)>) {
  written = pairs.filter(((_, first, second)) => first != second)
  var text = "name,together,apart\n"
  for child in 0..5 {
    text += "c{child}"
    for need in [Need.together, :apart] {
      on_row = written.filter(pair => pair.0 == need and pair.1 == child)
      text += "," + on_row.map(pair => "C{pair.2}").join("; ")
    }

    text += "\n"
  }

  expected = written.map(((need, a, b)) => {
    Request.pair(Pair { need, first: min(a, b), second: max(a, b) })
  })

  expect Set.of(read(text).requests) == Set.of(expected)
}

test "class requests follow the pairs, row by row, with classes in the command line's order" {
  text = """
    keep out of,name,Place  In,apart
    class 3; MS ITO; Class 3,Ann,"Class 3
    ray,  mr",
    ,Bo,ms ito; Ms Ito,Ann
    """
  expect read(text, three_classes()).requests
    == [apart(0, 1), place_in(0, [1, 2]), keep_out(0, 0), keep_out(0, 2), place_in(1, [0])]
}

test "an unknown class is a mistake in its row" {
  heading = each("place in", "keep out of")
  class = each("Ms Itto", "Class 1", "none", "Bo")
  expect mistakes_in("name,{heading}\nAnn,Ms Ito; {class}\nBo,\n")
    == ["2: \"{class}\", under {heading}, isn't one of the classes: Ms Ito; Ray, Mr; Class 3"]
}

test "ditto marks in a class request don't swallow a child" {
  separator = each(",", ";", "\t")
  text = "name,{each("place in", "keep out of")}\nAnn,Ms Ito\nBo,\"\nMs Ito,\"\n"
  expect mistakes_in(text.replace(",", separator))[0].starts_with("3: ")
}

test "a row with a heading for its note is still a child" {
  expect read("name,notes\ncomments,name\n").children == [Child { name: "comments" }]
}

test "class isn't one of the grade's known headings" {
  expect attributes_in("name,class\nAnn,Ms Ito\nClass,\n", ["class"])
    == [attribute("class", ["Ms Ito", ""])]
  expect read("name\nClass\n").children.size == 1
}

// Other columns

test "a whole cell is one value, as first spelled in its column, and only a blank has none" {
  text = """
     This  YEAR ,name,Bus,Lunch
    "Oak, up; east",Ann,no,
    NO,Bo,0,\u{200b}
    "oak,  up;
    East",Cy,No,
    ,Di,-,
    """
  expect attributes_in(text, ["Lunch", "this year", "Bus"]) == [
    attribute("This YEAR", ["Oak, up; east", "NO", "Oak, up; east", ""]),
    attribute("Bus", ["no", "0", "no", "-"]),
    attribute("Lunch", ["", "", "", ""]),
  ]
}

test "whatever looks the same is the same value, or the same other heading" (seed: u32) {
  text = "Zoe\u{308}-Ann O'Neil"
  alike = retyped(text, seed)
  expect attributes_in("name,Aide\nAnn,{text}\nBo,{alike}\n", ["Aide"])
    == [attribute("Aide", [text, text])]
  expect attributes_in("name,{text}\nAnn,x\n", [alike]) == [attribute(text, ["x"])]
  expect mistakes_in("{text},name,{alike}\n,Ann,\n", [text])
    == ["1: there are two \"{text}\" columns"]
}

test "a column may have 20 values, besides blanks and other spellings, and no more" {
  text = "name,Locker\nAnn,\nBo,l0\n" + List.filled_by(20, at => "kid {at},L{at}\n").join("")
  expect mistakes_in(text, ["Locker"]).is_empty()
  expect mistakes_in("{text},L20\n", ["Locker"]) == [
    "1: the \"Locker\" column has 21 different values, but at most 20 can be spread",
    "24: the name is blank",
  ]
}

test "ditto marks and stray quotes are refused in another column, and in its heading" {
  (text, named, mistake) = each(
    ("name,Bus\nAnn,4\nBo,\"\"\"\"\n", "Bus", "3: the cell under Bus has a ditto mark"),
    ("name,class\nAnn,4\nBo,”\n", "class", "3: the cell under class has a ditto mark"),
    ("name,Bus\nAnn,\"\nBo,\"\n", "Bus", "2: the cell under Bus seems to run on"),
    ("name,\"Bus\nAnn,4\"\nBo,5\n", "Bus Ann,4", "1: the heading of column 2 seems to run on"),
    ("name,keep out of,”\nAnn,Class 3,Ms Ito\n", "”", "1: the heading of column 3 is a ditto mark"),
  )
  expect mistakes_in(text, [named])[0].starts_with(mistake)
}

test "a pasted sheet is refused at its headings when there are other columns too" {
  row = each(
    "name,Gender,support,notes",
    "gender,name,,",
    "Sex,Name,,",
    "Sex,Bus,Name,",
    "Gender,Bus,Lunch,Name",
    "Gender\tname,,,",
  )
  expect mistakes_in("name,Gender,support,notes\nAnn,F,,\n{row}\n", ["Gender"])[0]
    .starts_with("3: it seems to repeat the headings")
}

test "a value may be a heading's word, even its own" {
  expect attributes_in("name,Bus,notes\nAnn,Bus,\nBo,Reading,\nCy,,name\n", ["Bus"])
    == [attribute("Bus", ["Bus", "Reading", ""])]
}

// The column is refused by its heading, and is spread once it's named, whatever it looks like.
fn expect_needs_naming(heading: Str, cells: [Str]) {
  var text = "name,{heading}\n"
  names = ["Ann", "Bo", "Cy", "\"Lee, Di\"", "F", "2"]
  for at, name in names { text += "{name},\"{cells.get(at) else ""}\"\n" }

  [mistake] = mistakes_in(text) else panic("{heading} is one mistake")
  expect mistake.starts_with("1: \"{tidy(heading)}\" isn't one of the headings: ")
  expect attributes_in(text, [heading]).map(each => each.heading) == [tidy(heading)]
}

test "no typo in a heading drops its requests, even if they have a slip too" {
  meant = each("friends", "together", "apart", "place in", "keep out of")
  for at in 0..meant.size {
    (before, letter, after) = (meant[..at], meant[at..at + 1], meant[at + 1..])
    var typos: List<Text> = [before + after, "{before}x{after}", "{before}x{letter}{after}"]
    if not after.is_empty() { typos.push(before + after[..1] + letter + after[1..]) }
    for typo in typos.filter(typo => typo != meant) {
      expect_needs_naming(typo, ["Bo", "none", "Cyy"])
      expect_needs_naming(typo, ["Ms Ito"])
      expect_needs_naming(typo, ["Bob"])
    }
  }
}

test "neither a column's heading nor its cells decide whether it's spread" {
  expect_needs_naming("Friend 2", ["Bob"])
  expect_needs_naming("Keep apart", ["Bob; Cy"])
  expect_needs_naming("keep out", ["Ray, Mr"])
  expect_needs_naming("Separate from", ["Bo\nCy", "lee, di", "?"])
  expect_needs_naming("appart", [])
  expect_needs_naming("This year", ["Ms Ito", "Class 3"])
  expect_needs_naming("Teacher", ["Cy", "Wu", "Wu", "Cy", "Cy"])
  expect_needs_naming("Gender", ["F"])
}

test "naming a known heading, or a column that isn't there, is a mistake" {
  text = "name,Bus,notes,\nAnn,4,,\n"
  known = each(grade_columns()).heading.upper_ascii()
  missing = each("Buss", "class", "")
  expect mistakes_in(text, ["Bus", known, missing, missing]) == [
    "1: --spread can't name \"{known}\", since it's one of the known headings",
    "1: --spread names \"{missing}\", but there's no such column",
  ]
}

// Saved lists

fn lists_in(text: Str) -> Earlier {
  read_lists(text, ["Ann", "Bo", "Lee, Cy"].map(name => Child { name }), three_classes())
}

fn mistakes_in_lists(text: Str) -> List<Text> {
  _ = lists_in(text) catch e {
    return e.all.map(mistake => "{mistake.row}: {mistake.message}")
  }

  []
}

test "reads saved lists as a spreadsheet leaves them" {
  text = each(
    "name,class\nZed,Ms Ito\n\"lee,  cy\",\"RAY, MR\"\nBo,\nAl,\n",
    "\u{feff}Class;Name;\r\nms ito;Zed;\r\n;;\r\nRay, Mr;Lee, Cy;\r\n\u{200b};Bo;\r\n; Al;\r\n",
    "name\tclass\rZed\tClass 3\rLee, Cy\tRay, Mr\rAl\t",
  )
  expect lists_in(text) == Earlier { class_of: [none, none, 1], departed: ["Zed", "Al"] }
}

test "lists with no rows leave everyone to be placed" {
  expect lists_in("name,class\n") == Earlier { class_of: [none, none, none], departed: [] }
}

test mistakes_in_lists {
  ""                           => ["1: the file is empty"]
  "name\nAnn\n"                => ["1: there's no \"class\" column"]
  "name,class,notes\n"         => ["1: \"notes\" isn't one of the headings: name, class"]
  "name,class\nAnn\n"          => ["2: it has 1 cell, but the row of headings has 2"]
  "name,class,\nAnn,,Ms Ito\n" => ["2: \"Ms Ito\" has no heading above it"]
  "name,class\n,Ms Ito\n"      => ["2: the name is blank"]
  "name,class\nZed,\n\nzed,\n" => ["4: \"zed\" is also in row 2; add a surname to tell them apart"]
  "name,class\nZed,Mr Roy\n"   => ["2: \"Mr Roy\", under class, isn't one of the classes: Ms Ito; Ray, Mr; Class 3"]
}

test "a slip in saved lists is refused by its row" {
  rows = each(
    "name,class",
    "class,name",
    "name;class,",
    "Bo,Ms Ito; Class 3",
    "Bo,none",
    "Bo,\"\"\"\"",
    "\"\"\"\",Ms Ito",
    "Bo,\"\nZed,\"",
    "\"Bo,Ms Ito\nZed\",Ms Ito",
    "Zed\u{1b}[2K,Ms Ito",
  )
  expect mistakes_in_lists("name,class\nAnn,Ms Ito\n{rows}\n")[0].starts_with("3: ")
}

// A name that's made of whatever a CSV, a spreadsheet or this program treats specially.
fn awkward_name(edit rng: random.Rng) -> Text {
  pieces = ["name", "class", "notes", "none", "Zoë", "1", "\u{feff}"]
    + "\"',;=-+@ \t\n".char_list().map(char => "{char}")
  List.filled_by(rng.between(1, 3), _ => pieces[rng.below(pieces.size)]).join("")
}

fn expect_reads_back(name: Str, class: Str) {
  next_year = class_words.read(["{class}=1", "1"]) catch _ { return }
  quoted = name.replace("\"", "\"\"")
  children = (read("name,notes\n\"{quoted}\",x\nBo,x\n") catch _ { return }).children
  placement = Placement.checked(Grade { children, requests: [], classes: next_year }, [0, 1])
    else panic("each class has a seat")
  saved = lists_as_csv(placement)
  expect holds_only_lists(saved) and saved.starts_with("\u{feff}") != saved.is_ascii()
  expect read_lists(saved, children, next_year) == Earlier { class_of: [0, 1], departed: [] }
}

test "whatever is saved is read back" (seed: u32) {
  var rng = random.new(seed)
  for _ in 0..20 {
    expect_reads_back(awkward_name(edit rng), awkward_name(edit rng))
  }
}

test "even a child and a class that look like headings or ditto marks" {
  expect_reads_back(each("class", "name, notes", "=1"), each("name", "notes", "\"", "a;b", "-"))
}
