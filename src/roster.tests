import ./grade { Grade }
import ./sample_files { attribute, attributes_in, mistakes_in, retyped, three_classes }
import ./samples { apart, keep_out, place_in, together }

test "reads children, their friends and their requests" {
  roster = read("name,friends,together,apart,notes\nAnn,Bo; Cy,,Cy,shy\nBo,,Cy,,\nCy,Ann,,,\n")
  expect roster.children.map(child => child.name) == ["Ann", "Bo", "Cy"]
  expect roster.children.map(child => child.friends) == [[1, 2], [], [0]]
  expect roster.requests == [apart(0, 2), together(1, 2)]
}

test "reads reading levels and support needs" {
  children =
    read("name,reading,support\nAnn, m ,IEP; ell\nBo,,None\nCy,n/a,\"ELL, iep, IEP\"\n").children
  expect children.map(child => child.reading?.label else "?") == ["M", "?", "?"]
  expect children.map(child => child.support) == [["IEP", "ell"], [], ["ell", "IEP"]]
}

test "reading levels have to be on one known scale" {
  expect mistakes_in("name,reading\nAnn,3\nBo,good\nCy,K\n") == [
    "3: the reading level \"good\" isn't a number, a letter, low, middle or high",
    "4: the reading level \"K\" is a letter, but the first one is a number",
  ]
}

test "a pair or a friend that's written twice counts once" {
  roster = read("name,friends,apart\nAnn,Bo;bo,Bo\nBo,,Ann\n")
  expect roster.children[0].friends == [1]
  expect roster.requests == [apart(0, 1)]
}

table Answer     | word: Str | is_need: Bool {
  no             | "no"      | false
  nothing        | "none"    | false
  not_applicable | "n/a"     | false
  dash           | "-"       | false
  n              | "n"       | false
  zero           | "0"       | false
  unticked       | "false"   | false
  yes            | "yes"     | true
  y              | "y"       | true
  one            | "1"       | true
  ticked         | "true"    | true
  plan           | "504"     | true
  phrase         | "no nuts" | true
}

test "a child has just the needs in their list that don't say no" (
  answers: List<Answer>,
  seed: u32,
) {
  cell = answers.map(answer => retyped(answer.word, seed)).join(each(";", ", "))
  needs = read("name,support\nAnn,\"{cell}\"\n").children[0].support
  expected = Set.of(answers.filter(answer => answer.is_need)).keys()
  expect needs == expected.map(answer => tidy(retyped(answer.word, seed)))
}

test "under reading, N and 0 are levels, and FALSE is a mistake" {
  level = each("N", "0")
  expect read("name,reading\nAnn,{level}\n").children[0].reading?.label == level
  expect mistakes_in("name,reading\nAnn,FALSE\n")
    == ["2: the reading level \"FALSE\" isn't a number, a letter, low, middle or high"]
}

test mistakes_in {
  ""                            => ["1: the file is empty"]
  "name,apart\n"                => ["1: there are no children below the headings"]
  "apart\nBo\n"                 => ["1: there's no \"name\" column"]
  "name,apart,Apart\nAnn,,\n"   => ["1: there are two \"apart\" columns"]
  "name,apart\nAnn,Bo,Cy\nBo\n" => ["2: it has 3 cells, but the row of headings has 2", "3: it has 1 cell, but the row of headings has 2"]
  "name,apart,\nAnn,Bo,Cy\n"    => ["2: \"Cy\" has no heading above it"]
  "name,apart\n,Ann\nAnn,\n"    => ["2: the name is blank"]
  "name\nAnn\n\nann\n"          => ["4: \"ann\" is also in row 2; add a surname to tell them apart"]
  "name\nAnn;Bo\n"              => ["2: \"Ann;Bo\" has a semicolon or a control character in it"]
  "name,apart\nAnn,Ann\n"       => ["2: \"Ann\", under apart, is this row's own child"]
}

test "a misspelled heading is refused, since its requests would be lost" {
  expect mistakes_in("name,appart\nAnn,Bo\nBo,\n")[0]
    .starts_with("1: \"appart\" isn't one of the headings: name, ")
}

test "every misspelled name is reported at once" {
  expect mistakes_in("name,friends,apart\nAnn,Bob,\"Bo, Cy\"\nBo,,Anne\nCy,,\n") == [
    "2: \"Bob\", under friends, isn't in the name column",
    "2: \"Bo, Cy\", under apart, isn't in the name column; put semicolons between names",
    "3: \"Anne\", under apart, isn't in the name column",
  ]
}

type Pupil = Int where 0 <= it < 5

test "every pair that's written is read, and no other" (pairs: List<(Need, Pupil, Pupil)>) {
  written = pairs.filter(((_, first, second)) => first != second)
  var text = "name,together,apart\n"
  for child in 0..5 {
    text += "c{child}"
    for need in [Need.together, :apart] {
      on_row = written.filter(pair => pair.0 == need and pair.1 == child)
      text += "," + on_row.map(pair => "C{pair.2}").join("; ")
    }

    text += "\n"
  }

  expected = written.map(((need, a, b)) => {
    Request.pair(Pair { need, first: min(a, b), second: max(a, b) })
  })

  expect Set.of(read(text).requests) == Set.of(expected)
}

test "class requests follow the pairs, row by row, with classes in the command line's order" {
  text = """
    keep out of,name,Place  In,apart
    class 3; MS ITO; Class 3,Ann,"Class 3
    ray,  mr",
    ,Bo,ms ito; Ms Ito,Ann
    """
  expect read(text, three_classes()).requests
    == [apart(0, 1), place_in(0, [1, 2]), keep_out(0, 0), keep_out(0, 2), place_in(1, [0])]
}

test "an unknown class is a mistake in its row" {
  heading = each("place in", "keep out of")
  class = each("Ms Itto", "Class 1", "none", "Bo")
  expect mistakes_in("name,{heading}\nAnn,Ms Ito; {class}\nBo,\n")
    == ["2: \"{class}\", under {heading}, isn't one of the classes: Ms Ito; Ray, Mr; Class 3"]
}

test "class isn't one of the grade's known headings" {
  expect attributes_in("name,class\nAnn,Ms Ito\nClass,\n", ["class"])
    == [attribute("class", ["Ms Ito", ""])]
  expect read("name\nClass\n").children.size == 1
}

// Other columns

test "a whole cell is one value, as first spelled in its column, and only a blank has none" {
  text = """
     This  YEAR ,name,Bus,Lunch
    "Oak, up; east",Ann,no,
    NO,Bo,0,\u{200b}
    "oak,  up;
    East",Cy,No,
    ,Di,-,
    """
  expect attributes_in(text, ["Lunch", "this year", "Bus"]) == [
    attribute("This YEAR", ["Oak, up; east", "NO", "Oak, up; east", ""]),
    attribute("Bus", ["no", "0", "no", "-"]),
    attribute("Lunch", ["", "", "", ""]),
  ]
}

test "whatever looks the same is the same value, or the same other heading" (seed: u32) {
  text = "Zoe\u{308}-Ann O'Neil"
  alike = retyped(text, seed)
  expect attributes_in("name,Aide\nAnn,{text}\nBo,{alike}\n", ["Aide"])
    == [attribute("Aide", [text, text])]
  expect attributes_in("name,{text}\nAnn,x\n", [alike]) == [attribute(text, ["x"])]
  expect mistakes_in("{text},name,{alike}\n,Ann,\n", [text])
    == ["1: there are two \"{text}\" columns"]
}

test "a column may have 20 values, besides blanks and other spellings, and no more" {
  text = "name,Locker\nAnn,\nBo,l0\n" + List.filled_by(20, at => "kid {at},L{at}\n").join("")
  expect mistakes_in(text, ["Locker"]).is_empty()
  expect mistakes_in("{text},L20\n", ["Locker"]) == [
    "1: the \"Locker\" column has 21 different values, but at most 20 can be spread",
    "24: the name is blank",
  ]
}

// The column is refused by its heading, and is spread once it's named, whatever it looks like.
fn expect_needs_naming(heading: Str, cells: [Str]) {
  var text = "name,{heading}\n"
  names = ["Ann", "Bo", "Cy", "\"Lee, Di\"", "F", "2"]
  for at, name in names { text += "{name},\"{cells.get(at) else ""}\"\n" }

  [mistake] = mistakes_in(text) else panic("{heading} is one mistake")
  expect mistake.starts_with("1: \"{tidy(heading)}\" isn't one of the headings: ")
  expect attributes_in(text, [heading]).map(each => each.heading) == [tidy(heading)]
}

test "no typo in a heading drops its requests, even if they have a slip too" {
  meant = each("friends", "together", "apart", "place in", "keep out of")
  for at in 0..meant.size {
    (before, letter, after) = (meant[..at], meant[at..at + 1], meant[at + 1..])
    var typos: List<Text> = [before + after, "{before}x{after}", "{before}x{letter}{after}"]
    if not after.is_empty() { typos.push(before + after[..1] + letter + after[1..]) }
    for typo in typos.filter(typo => typo != meant) {
      expect_needs_naming(typo, ["Bo", "none", "Cyy"])
      expect_needs_naming(typo, ["Ms Ito"])
      expect_needs_naming(typo, ["Bob"])
    }
  }
}

test "neither a column's heading nor its cells decide whether it's spread" {
  expect_needs_naming("Friend 2", ["Bob"])
  expect_needs_naming("Keep apart", ["Bob; Cy"])
  expect_needs_naming("keep out", ["Ray, Mr"])
  expect_needs_naming("Separate from", ["Bo\nCy", "lee, di", "?"])
  expect_needs_naming("appart", [])
  expect_needs_naming("This year", ["Ms Ito", "Class 3"])
  expect_needs_naming("Teacher", ["Cy", "Wu", "Wu", "Cy", "Cy"])
  expect_needs_naming("Gender", ["F"])
}

test "naming a known heading, or a column that isn't there, is a mistake" {
  text = "name,Bus,notes,\nAnn,4,,\n"
  known = each(Column.all).heading.upper_ascii()
  missing = each("Buss", "class", "")
  expect mistakes_in(text, ["Bus", known, missing, missing]) == [
    "1: --spread can't name \"{known}\", since it's one of the known headings",
    "1: --spread names \"{missing}\", but there's no such column",
  ]
}
