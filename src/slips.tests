import random
import ./grade { Child }
import ./headings { Column }
import ./mistakes { Mistakes }
import ./roster { Roster, read }
import ./sample_files { spread_column, spread_columns_in, mistakes_in, retyped, three_classes }
import ./samples { apart }

fn as_text(rows: [List<Text>], separator: Str) -> Text {
  rows.map(row => row.join(separator)).join("\n")
}

// A file with a slip in it has to be refused, unless nothing was lost.
fn is_refused_or(text: Str, spread: [Text], is_whole: fn(Roster) -> Bool) -> Bool {
  roster = read(text, three_classes(), spread) catch _ { return true }
  is_whole(roster)
}

// Stray quotes

test "ditto marks on two rows don't swallow a child and a separation" {
  expect mistakes_in("name,notes,apart\nAva,front seat,\nBen,\",Cy\nCy,\",\nDi,,\n") == [
    "3: the cell under notes seems to run on into the rows below; remove any stray \" or ditto mark, or put the cell's text on one line",
  ]
}

test "stray quotes are refused in rows that also have the wrong number of cells" {
  text = each(
    "name,notes,apart\nBen,\"\nCy,\",Di\nDi,,\n",
    "name,notes,apart\nBen,\",Cy,\nCy,,4\",\nDi,,\n",
    "name,notes,apart\nBen,\"shy\nCy,,Di\nEve,4\",\nDi,,\n",
  )
  expect mistakes_in(text)[0].starts_with("2: the cell under notes seems to run on")
}

// A sound sheet of three children, with just the columns in `order`. The fifth holds numbers.
fn three_children(order: [Int], fifth_heading: Str) -> List<List<Text>> {
  sheet: List<List<Text>> = [
    ["name", "apart", "support", "notes", fifth_heading],
    ["Ann", "", "IEP", "", "1"],
    ["Bo", each("", "Cy"), "", "shy", ""],
    ["Cy", "", "", "", "2"],
  ]
  sheet.map(row => order.map(column => row[column]))
}

// The rows of that sheet in which a stray quote opens and closes.
const quoted_rows = [(0, 1), (1, 2), (1, 3), (2, 3)]

test "two stray quotes are refused in any column, on any two rows" {
  separator = each(",", ";", "\t")
  (opening, closing) = each(("\"", "\""), (" \" ", " \" "), ("\"shy", "4\""), ("\"", "4\""))
  order = each([0, 1, 2, 3, 4], [3, 4, 2, 1, 0], [2, 1, 0, 4, 3], [0, 3], [0])
  sheet = three_children(order, "reading")
  expect read(as_text(sheet, separator)).children.size == 3

  for column in 0..order.size {
    for (first, second) in quoted_rows {
      var rows = copy sheet
      rows[first][column] = opening
      rows[second][column] = closing
      text = as_text(rows, separator)

      // Two quotes with nothing at all between them or beside them are just a blank row.
      is_blank = first > 0
        and rows[first..second + 1].all(row => row.join("").trim() == "\"")
        and order.size == 1
      if is_blank {
        expect read(text).children.size == 1
      } else {
        expect read(text) fails Mistakes { .. }
      }
    }
  }
}

// A quote is usually opened for a cell that has the separator in it.
test "two stray quotes never cost a row when their cells hold separators" {
  separator = each(",", ";", "\t")
  order = each([0, 1, 2, 3, 4], [3, 4, 2, 1, 0], [2, 1, 0, 4, 3], [0, 3], [4, 0], [0])
  sheet = three_children(order, "Bus")
  spread = sheet[0].filter(heading => heading == "Bus")
  expect read(as_text(sheet, separator), [], spread).children.size == 3

  (opened, closed) = ("{separator} more".repeat(each(0..3)), "more{separator} ".repeat(each(0..3)))
  for from in 0..order.size {
    for to in 0..order.size {
      for (first, second) in quoted_rows {
        var rows = copy sheet
        rows[first][from] = "\"shy{opened}"
        rows[second][to] = "{closed}4\""
        expect is_refused_or(as_text(rows, separator), spread, roster => roster.children.size == 3)
      }
    }
  }
}

// With so few names, two rows often have the same one, and a swallowed row looks like a request.
type Typed = Int where 0 <= it < 3
type TypedRows = List<(Typed, Typed?)> where 2 <= it.size <= 4

test "two stray quotes never cost a row, whatever the rows hold" (rows: TypedRows) {
  separator = each(",", ";", "\t")
  heading = each(Column.all[1..].map(column => "{column.heading}") + ["Bus"])
  spread = [heading].filter(named => named == "Bus")
  names = ["Ava", "Bo", "Cy"]
  for name_column in 0..2 {
    var sheet: List<List<Text>> = [["name", heading]]
    for (child, other) in rows {
      sheet.push([names[child], other.map(at => names[at]) else ""])
    }

    for edit row in sheet { row.swap(0, name_column) }

    for column in 0..2 {
      for second in 2..sheet.size {
        for first in 1..second {
          var slipped = copy sheet
          slipped[first][column] = "\"" + sheet[first][column]
          slipped[second][column] += "\""
          text = as_text(slipped, separator)
          expect is_refused_or(text, spread, roster => roster.children.size == rows.size)
        }
      }
    }
  }
}

test "ditto marks under apart don't swallow a child who shares a name with another" {
  expect mistakes_in("name;apart\nAva;Di\nBo;\"\nAva;\"\nDi;\n")
    .any(mistake => mistake.starts_with("3: the cell under apart seems to run on"))
}

test "ditto marks in a class request don't swallow a child" {
  separator = each(",", ";", "\t")
  text = "name,{each("place in", "keep out of")}\nAnn,Ms Ito\nBo,\"\nMs Ito,\"\n"
  expect mistakes_in(text.replace(",", separator))[0].starts_with("3: ")
}

test "a cell of several lines is still read if it doesn't look like rows" {
  roster = read("""
    name,apart,notes
    Ann,"Lee, Bo
    Wu, Cy","Shy, but kind.
    Sits in front, please."
    "Lee, Bo",,
    "Wu, Cy",,
    """)
  expect roster.requests == [apart(0, 1), apart(0, 2)]
}

test "a cell is refused once its first line and its last would each fill a row" {
  (first, last) = (each(0..4), each(0..4))
  note = "shy" + ", more".repeat(first) + "\ntall" + ", more".repeat(last)
  text = "\"Lee, Bo\",\"{note}\",,\n"
  expect mistakes_in("name,notes,apart,support\n{text}").size == Int(first >= 2 and last >= 1)
}

// Slips anywhere in a file

// Nobody names Eve or Flo, so nothing else would notice if their rows were lost.
const typed = """
  name,notes,apart,support
  Ava,front,Di,
  Eve,,Ava;Di,IEP
  Flo,shy,Di,
  Di,,,
  """

fn has_all_that_was_typed(roster: Roster) -> Bool {
  roster.children.size == 4
    and roster.requests == [apart(0, 3), apart(0, 1), apart(1, 3), apart(2, 3)]
}

test "no character that's left out or put in loses a child or a request" {
  expect read(typed) succeeds
  for at in 0..typed.size {
    expect is_refused_or(typed[..at] + typed[at + 1..], [], has_all_that_was_typed)
    for stray in ["\"", ",", ";", "\t", "\n", "\r", " ", "x"] {
      expect is_refused_or(typed[..at] + stray + typed[at..], [], has_all_that_was_typed)
    }
  }
}

test "no two quotes lose a child or a request, wherever they are" {
  for second in 0..=typed.size {
    for first in 0..=second {
      expect is_refused_or(
        "{typed[..first]}\"{typed[first..second]}\"{typed[second..]}",
        [],
        has_all_that_was_typed,
      )
    }
  }
}

// Ditto marks that a spreadsheet saved

test "a ditto mark that a spreadsheet saved isn't read as a need" {
  expect mistakes_in("name,support\nAnn,IEP\nBo,\"\"\"\"\n")
    == ["3: the cell under support has a ditto mark; write out what it stands for"]
}

test "a ditto mark is refused by its row, in any column that's read, however it's typed" {
  separator = each(",", ";", "\t")
  mark =
    each("\"", " \" ", "\"\"", "''", "“", "”", "„", "’’", "\u{3003}", "\u{2033}", "-\"-", "\"; ELL")
  column = each(0..6)
  var sheet: List<List<Text>> = [
    ["name", "reading", "support", "friends", "together", "apart"],
    ["Ann", "1", "IEP", "Cy", "Cy", "Di"],
    ["Bo", "1", "IEP", "Cy", "Cy", "Di"],
    ["Cy", "", "", "", "", ""],
    ["Di", "", "", "", "", ""],
  ]
  sheet[2][column] = "\"" + mark.replace("\"", "\"\"") + "\""
  mistakes = mistakes_in(as_text(sheet, separator))
  expect not mistakes.is_empty() and mistakes.all(mistake => mistake.starts_with("3: "))
}

test "quotes in a name or a need, other marks, and ditto marks under notes are let be" {
  children = read(`name,support,notes` + "\n" + `"Al ""Bud"" O'Neil","""504""; *; ✓",""""`).children
  expect children[0].name == `Al "Bud" O'Neil`
  expect children[0].support == [`"504"`, "*", "✓"]
}

test "ditto marks and stray quotes are refused in another column, and in its heading" {
  (text, named, mistake) = each(
    ("name,Bus\nAnn,4\nBo,\"\"\"\"\n", "Bus", "3: the cell under Bus has a ditto mark"),
    ("name,class\nAnn,4\nBo,”\n", "class", "3: the cell under class has a ditto mark"),
    ("name,Bus\nAnn,\"\nBo,\"\n", "Bus", "2: the cell under Bus seems to run on"),
    ("name,\"Bus\nAnn,4\"\nBo,5\n", "Bus Ann,4", "1: the heading of column 2 seems to run on"),
    ("name,keep out of,”\nAnn,Class 3,Ms Ito\n", "”", "1: the heading of column 3 is a ditto mark"),
  )
  expect mistakes_in(text, [named])[0].starts_with(mistake)
}

// Second rows of headings

// Some of the headings in any order, with name among them, and perhaps a blank one.
fn some_headings(edit rng: random.Rng) -> List<Text> {
  var headings: List<Text> = ["name"]
  for other in [
    "reading", "support", "friends", "together", "apart", "place in", "keep out of", "notes", "",
  ] {
    if rng.chance(0.4) { headings.push(other) }
  }

  rng.shuffle(edit headings)
  headings
}

// A row of headings, typed in any way, and one child below it.
fn drawn_sheet(child: Str, edit rng: random.Rng) -> Text {
  separator = [",", ";", "\t"][rng.below(3)]
  headings = some_headings(edit rng)
  seed = rng.below(1000)
  top = headings.map(heading => retyped(heading, seed))
  cells = headings.map(heading => if heading == "name" { child } else { "" })
  "{top.join(separator)}\n{cells.join(separator)}\n"
}

test "a pasted sheet is refused at its headings, whatever columns the two have" (seed: u32) {
  var rng = random.new(seed)
  first = drawn_sheet("Ann", edit rng)
  expect read(first) succeeds

  mistake = mistakes_in(first + drawn_sheet("Bo", edit rng)).first() else "none"
  expect mistake.starts_with("3: it seems to repeat the headings")
}

test "a pasted sheet is refused at its headings when there are other columns too" {
  row = each(
    "name,Gender,support,notes",
    "gender,name,,",
    "Sex,Name,,",
    "Sex,Bus,Name,",
    "Gender,Bus,Lunch,Name",
    "Gender\tname,,,",
  )
  expect mistakes_in("name,Gender,support,notes\nAnn,F,,\n{row}\n", ["Gender"])[0]
    .starts_with("3: it seems to repeat the headings")
}

test "any heading is refused as a name, whatever else is on its row" (seed: u32) {
  name = retyped(each(Column.all).heading, seed)
  rest = each("", ",", ",IEP", ",\"\"\"\"", ",IEP,more")
  expect mistakes_in("name,support\nAnn,\n{name}{rest}\n").map(mistake => "{mistake.cut(';').0}")
    == ["3: it seems to repeat the headings"]
}

test "a heading's word may be part of a name, or be a need or a note" {
  children = read("name,support,notes\nAnn Reading,reading,name\nNames,support,notes\n").children
  expect children.map(child => child.name) == ["Ann Reading", "Names"]
}

test "a row with a heading for its note is still a child" {
  expect read("name,notes\ncomments,name\n").children == [Child { name: "comments" }]
}

test "a value may be a heading's word, even its own" {
  expect spread_columns_in("name,Bus,notes\nAnn,Bus,\nBo,Reading,\nCy,,name\n", ["Bus"])
    == [spread_column("Bus", ["Bus", "Reading", ""])]
}
