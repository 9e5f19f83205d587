import ./grade { Grade }
import ./sample_files { mistakes_in, retyped, three_classes }
import ./samples { apart, keep_out, place_in, together }

test "reads children, their friends and their requests" {
  roster = read("name,friends,together,apart,notes\nAnn,Bo; Cy,,Cy,shy\nBo,,Cy,,\nCy,Ann,,,\n")
  expect roster.children.map(child => child.name) == ["Ann", "Bo", "Cy"]
  expect roster.children.map(child => child.friends) == [[1, 2], [], [0]]
  expect roster.requests == [apart(0, 2), together(1, 2)]
}

test "reads reading levels and support needs" {
  children =
    read("name,reading,support\nAnn, m ,IEP; ell\nBo,,None\nCy,n/a,\"ELL, iep, IEP\"\n").children
  expect children.map(child => child.reading?.label else "?") == ["M", "?", "?"]
  expect children.map(child => child.support) == [["IEP", "ell"], [], ["ell", "IEP"]]
}

test "reading levels have to be on one known scale" {
  expect mistakes_in("name,reading\nAnn,3\nBo,good\nCy,K\n") == [
    "3: the reading level \"good\" isn't a number, a letter, low, middle or high",
    "4: the reading level \"K\" is a letter, but the first one is a number",
  ]
}

test "a pair or a friend that's written twice counts once" {
  roster = read("name,friends,apart\nAnn,Bo;bo,Bo\nBo,,Ann\n")
  expect roster.children[0].friends == [1]
  expect roster.requests == [apart(0, 1)]
}

table Answer     | word: Str | is_need: Bool {
  no             | "no"      | false
  nothing        | "none"    | false
  not_applicable | "n/a"     | false
  dash           | "-"       | false
  n              | "n"       | false
  zero           | "0"       | false
  unticked       | "false"   | false
  yes            | "yes"     | true
  y              | "y"       | true
  one            | "1"       | true
  ticked         | "true"    | true
  plan           | "504"     | true
  phrase         | "no nuts" | true
}

test "a child has just the needs in their list that don't say no" (
  answers: List<Answer>,
  seed: u32,
) {
  cell = answers.map(answer => retyped(answer.word, seed)).join(each(";", ", "))
  needs = read("name,support\nAnn,\"{cell}\"\n").children[0].support
  expected = Set.of(answers.filter(answer => answer.is_need)).keys()
  expect needs == expected.map(answer => tidy(retyped(answer.word, seed)))
}

test "under reading, N and 0 are levels, and FALSE is a mistake" {
  level = each("N", "0")
  expect read("name,reading\nAnn,{level}\n").children[0].reading?.label == level
  expect mistakes_in("name,reading\nAnn,FALSE\n")
    == ["2: the reading level \"FALSE\" isn't a number, a letter, low, middle or high"]
}

test mistakes_in {
  ""                            => ["1: the file is empty"]
  "name,apart\n"                => ["1: there are no children below the headings"]
  "apart\nBo\n"                 => ["1: there's no \"name\" column"]
  "name,apart,Apart\nAnn,,\n"   => ["1: there are two \"apart\" columns"]
  "name,apart\nAnn,Bo,Cy\nBo\n" => ["2: it has 3 cells, but the row of headings has 2", "3: it has 1 cell, but the row of headings has 2"]
  "name,apart,\nAnn,Bo,Cy\n"    => ["2: \"Cy\" has no heading above it"]
  "name,apart\n,Ann\nAnn,\n"    => ["2: the name is blank"]
  "name\nAnn\n\nann\n"          => ["4: \"ann\" is also in row 2; add a surname to tell them apart"]
  "name\nAnn;Bo\n"              => ["2: \"Ann;Bo\" has a semicolon or a control character in it"]
  "name,apart\nAnn,Ann\n"       => ["2: \"Ann\", under apart, is this row's own child"]
}

test "a misspelled heading is refused, since its requests would be lost" {
  expect mistakes_in("name,appart\nAnn,Bo\nBo,\n")[0]
    .starts_with("1: \"appart\" isn't one of the headings: name, ")
}

test "every misspelled name is reported at once" {
  expect mistakes_in("name,friends,apart\nAnn,Bob,\"Bo, Cy\"\nBo,,Anne\nCy,,\n") == [
    "2: \"Bob\", under friends, isn't in the name column",
    "2: \"Bo, Cy\", under apart, isn't in the name column; put semicolons between names",
    "3: \"Anne\", under apart, isn't in the name column",
  ]
}

type Pupil = Int where 0 <= it < 5

test "every pair that's written is read, and no other" (pairs: List<(Need, Pupil, Pupil)>) {
  written = pairs.filter(((_, first, second)) => first != second)
  var text = "name,together,apart\n"
  for child in 0..5 {
    text += "c{child}"
    for need in [Need.together, :apart] {
      on_row = written.filter(pair => pair.0 == need and pair.1 == child)
      text += "," + on_row.map(pair => "C{pair.2}").join("; ")
    }

    text += "\n"
  }

  expected = written.map(((need, a, b)) => {
    Request.pair(Pair { need, first: min(a, b), second: max(a, b) })
  })

  expect Set.of(read(text).requests) == Set.of(expected)
}

test "class requests follow the pairs, row by row, with classes in the command line's order" {
  text = """
    keep out of,name,Place  In,apart
    class 3; MS ITO; Class 3,Ann,"Class 3
    ray,  mr",
    ,Bo,ms ito; Ms Ito,Ann
    """
  expect read(text, three_classes()).requests
    == [apart(0, 1), place_in(0, [1, 2]), keep_out(0, 0), keep_out(0, 2), place_in(1, [0])]
}

test "an unknown class is a mistake in its row" {
  heading = each("place in", "keep out of")
  class = each("Ms Itto", "Class 1", "none", "Bo")
  expect mistakes_in("name,{heading}\nAnn,Ms Ito; {class}\nBo,\n")
    == ["2: \"{class}\", under {heading}, isn't one of the classes: Ms Ito; Ray, Mr; Class 3"]
}
