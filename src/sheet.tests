import random
import ./roster { read }
import ./sample_files { spread_column, spread_columns_in, mistakes_in }
import ./samples { apart }
import ./spelling { tidy }

test "reads what spreadsheets save" {
  text = each(
    "\u{feff}name,apart,\r\nAnn,\"Lee, Bo;Cy\",\r\n,,\r\n\"Lee, Bo\",,\r\nCy,,\r\n",
    "name;apart\nAnn;\"Lee, Bo;Cy\"\nLee, Bo;\nCy;\n",
    "name\tapart\nAnn\t\"Lee, Bo\nCy\"\nLee, Bo\t\nCy\t",
    "name;apart\rAnn;\"Lee, Bo;Cy\"\rLee, Bo;\rCy;\r",
  )
  expect read(text).requests == [apart(0, 1), apart(0, 2)]
}

test "any line ending ends a row or a name, even if the file mixes them" {
  ending = each("\n", "\r\n", "\r", "\r\r\n")
  expect read("name\nAnn{ending}Bo\n").children.size == 2

  roster = read("name,apart,support\nAnn,\"Bo{ending}Cy\",\"IEP{ending}ELL\"\nBo,,\nCy,,\n")
  expect roster.requests == [apart(0, 1), apart(0, 2)]
  expect roster.children[0].support == ["IEP", "ELL"]
  expect mistakes_in("name{ending}Ann{ending}Ann{ending}")[0].starts_with("3: ")
}

test "a quote that's never closed doesn't swallow the rows below it" {
  expect mistakes_in("name,notes\nAnn,\"shy\nBo,\n").size == 1
}

test "a stray quote is reported by its row, even below a cell of several lines" {
  expect mistakes_in("name,notes\nAnn,\"a\nb\nc\"\n\nBo,4\" tall\n")[0].starts_with("4: ")
}

test "another column's heading may hold any separator, or a line break" {
  separator = each(",", ";", "\t")
  inside = each(",", ";", "\t", "\n")
  heading = "Lunch{inside} paid"
  saved = if inside == separator or inside == "\n" { "\"{heading}\"" } else { heading }
  text = each("{saved}|name\nyes|Ann\n", "name|{saved}\nAnn|yes\n").replace("|", separator)
  expect spread_columns_in(text, [heading]) == [spread_column(tidy(heading), ["yes"])]
}

// A heading of the school's own, made of two or three words with any separator between them.
fn awkward_heading(edit rng: random.Rng) -> Text {
  words = List.filled_by(rng.between(2, 3), _ => ["name", "notes", "apart", "Aide"][rng.below(4)])
  words.join([", ", "; ", "\t", ",", ";", "\n"][rng.below(6)])
}

test "a sound file is read by its own separator, whatever its headings hold" (seed: u32) {
  var rng = random.new(seed)
  separator = each(",", ";", "\t")
  for _ in 0..20 {
    other = awkward_heading(edit rng)
    var columns: List<(Text, Text)> = [("name", "Ann"), (other, "Ito, Kim; Ray")]
    if rng.chance(0.5) { columns.push(("support", "IEP")) }
    rng.shuffle(edit columns)

    rows = [columns.map(column => column.0), columns.map(column => column.1)]
    var writer = csv.Writer.for_programs(separator[0], line_ending: :lf)
    for row in rows { writer.write_row(row) }
    roster = read(writer.take_text(), [], [other])
    expect roster.children.map(child => child.name) == ["Ann"]
    expect roster.spread_columns == [spread_column(tidy(other), ["Ito, Kim; Ray"])]
  }
}
