import ./roster { read }
import ./sample_files { mistakes_in, retyped, spread_column, spread_columns_in }

test "a whole cell is one value, as first spelled in its column, and only a blank has none" {
  text = """
     This  YEAR ,name,Bus,Lunch
    "Oak, up; east",Ann,no,
    NO,Bo,0,\u{200b}
    "oak,  up;
    East",Cy,No,
    ,Di,-,
    """
  expect spread_columns_in(text, ["Lunch", "this year", "Bus"]) == [
    spread_column("This YEAR", ["Oak, up; east", "NO", "Oak, up; east", ""]),
    spread_column("Bus", ["no", "0", "no", "-"]),
    spread_column("Lunch", ["", "", "", ""]),
  ]
}

test "whatever looks the same is the same value, or the same spread column" (seed: u32) {
  text = "Zoe\u{308}-Ann O'Neil"
  alike = retyped(text, seed)
  expect spread_columns_in("name,Aide\nAnn,{text}\nBo,{alike}\n", ["Aide"])
    == [spread_column("Aide", [text, text])]
  expect spread_columns_in("name,{text}\nAnn,x\n", [alike]) == [spread_column(text, ["x"])]
  expect mistakes_in("{text},name,{alike}\n,Ann,\n", [text])
    == ["1: there are two \"{text}\" columns"]
}

test "a column may have 20 values, besides blanks and other spellings, and no more" {
  text = "name,Locker\nAnn,\nBo,l0\n" + List.filled_by(20, at => "kid {at},L{at}\n").join("")
  expect mistakes_in(text, ["Locker"]).is_empty()
  expect mistakes_in("{text},L20\n", ["Locker"]) == [
    "1: the \"Locker\" column has 21 different values, but at most 20 can be spread",
    "24: the name is blank",
  ]
}

// The column is refused by its heading, and is spread once it's named, whatever it looks like.
fn expect_needs_naming(heading: Str, cells: [Str]) {
  var text = "name,{heading}\n"
  names = ["Ann", "Bo", "Cy", "\"Lee, Di\"", "F", "2"]
  for at, name in names { text += "{name},\"{cells.get(at) else ""}\"\n" }

  [mistake] = mistakes_in(text) else panic("{heading} is one mistake")
  expect mistake.starts_with("1: \"{tidy(heading)}\" isn't one of the headings: ")
  expect spread_columns_in(text, [heading]).map(each => each.heading) == [tidy(heading)]
}

test "no typo in a heading drops its requests, even if they have a slip too" {
  meant = each("friends", "together", "apart", "place in", "keep out of")
  for at in 0..meant.size {
    (before, letter, after) = (meant[..at], meant[at..at + 1], meant[at + 1..])
    var typos: List<Text> = [before + after, "{before}x{after}", "{before}x{letter}{after}"]
    if not after.is_empty() { typos.push(before + after[..1] + letter + after[1..]) }
    for typo in typos.filter(typo => typo != meant) {
      expect_needs_naming(typo, ["Bo", "none", "Cyy"])
      expect_needs_naming(typo, ["Ms Ito"])
      expect_needs_naming(typo, ["Bob"])
    }
  }
}

test "neither a column's heading nor its cells decide whether it's spread" {
  expect_needs_naming("Friend 2", ["Bob"])
  expect_needs_naming("Keep apart", ["Bob; Cy"])
  expect_needs_naming("keep out", ["Ray, Mr"])
  expect_needs_naming("Separate from", ["Bo\nCy", "lee, di", "?"])
  expect_needs_naming("appart", [])
  expect_needs_naming("This year", ["Ms Ito", "Class 3"])
  expect_needs_naming("Teacher", ["Cy", "Wu", "Wu", "Cy", "Cy"])
  expect_needs_naming("Gender", ["F"])
}

test "naming a known heading, or a column that isn't there, is a mistake" {
  text = "name,Bus,notes,\nAnn,4,,\n"
  known = each(Column.all).heading.upper_ascii()
  missing = each("Buss", "class", "")
  expect mistakes_in(text, ["Bus", known, missing, missing]) == [
    "1: --spread can't name \"{known}\", since it's one of the known headings",
    "1: --spread names \"{missing}\", but there's no such column",
  ]
}

test "class isn't one of the grade's known headings" {
  expect spread_columns_in("name,class\nAnn,Ms Ito\nClass,\n", ["class"])
    == [spread_column("class", ["Ms Ito", ""])]
  expect read("name\nClass\n").children.size == 1
}
