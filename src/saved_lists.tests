import random
import ./classes as class_words
import ./grade { Grade }
import ./roster
import ./sample_files { three_classes }

fn lists_in(text: Str) -> Earlier {
  read(text, ["Ann", "Bo", "Lee, Cy"].map(name => Child { name }), three_classes())
}

fn mistakes_in_lists(text: Str) -> List<Text> {
  _ = lists_in(text) catch e {
    return e.all.map(mistake => "{mistake.row}: {mistake.message}")
  }

  []
}

test "reads saved lists as a spreadsheet leaves them" {
  text = each(
    "name,class\nZed,Ms Ito\n\"lee,  cy\",\"RAY, MR\"\nBo,\nAl,\n",
    "\u{feff}Class;Name;\r\nms ito;Zed;\r\n;;\r\nRay, Mr;Lee, Cy;\r\n\u{200b};Bo;\r\n; Al;\r\n",
    "name\tclass\rZed\tClass 3\rLee, Cy\tRay, Mr\rAl\t",
  )
  expect lists_in(text) == Earlier { class_of: [none, none, 1], departed: ["Zed", "Al"] }
}

test "lists with no rows leave everyone to be placed" {
  expect lists_in("name,class\n") == Earlier { class_of: [none, none, none], departed: [] }
}

test mistakes_in_lists {
  ""                           => ["1: the file is empty"]
  "name\nAnn\n"                => ["1: there's no \"class\" column"]
  "name,class,notes\n"         => ["1: \"notes\" isn't one of the headings: name, class"]
  "name,class\nAnn\n"          => ["2: it has 1 cell, but the row of headings has 2"]
  "name,class,\nAnn,,Ms Ito\n" => ["2: \"Ms Ito\" has no heading above it"]
  "name,class\n,Ms Ito\n"      => ["2: the name is blank"]
  "name,class\nZed,\n\nzed,\n" => ["4: \"zed\" is also in row 2; add a surname to tell them apart"]
  "name,class\nZed,Mr Roy\n"   => ["2: \"Mr Roy\", under class, isn't one of the classes: Ms Ito; Ray, Mr; Class 3"]
}

test "a slip in saved lists is refused by its row" {
  rows = each(
    "name,class",
    "class,name",
    "name;class,",
    "Bo,Ms Ito; Class 3",
    "Bo,none",
    "Bo,\"\"\"\"",
    "\"\"\"\",Ms Ito",
    "Bo,\"\nZed,\"",
    "\"Bo,Ms Ito\nZed\",Ms Ito",
    "Zed\u{1b}[2K,Ms Ito",
  )
  expect mistakes_in_lists("name,class\nAnn,Ms Ito\n{rows}\n")[0].starts_with("3: ")
}

// A name that's made of whatever a CSV, a spreadsheet or this program treats specially.
fn awkward_name(edit rng: random.Rng) -> Text {
  pieces = ["name", "class", "notes", "none", "Zoë", "1", "\u{feff}"]
    + "\"',;=-+@ \t\n".char_list().map(char => "{char}")
  List.filled_by(rng.between(1, 3), _ => pieces[rng.below(pieces.size)]).join("")
}

fn expect_reads_back(name: Str, class: Str) {
  next_year = class_words.read(["{class}=1", "1"]) catch _ { return }
  quoted = name.replace("\"", "\"\"")
  children = (roster.read("name,notes\n\"{quoted}\",x\nBo,x\n") catch _ { return }).children
  placement = Placement.checked(Grade { children, requests: [], classes: next_year }, [0, 1])
    else panic("each class has a seat")
  saved = as_csv(placement)
  expect holds_only_lists(saved) and saved.starts_with("\u{feff}") != saved.is_ascii()
  expect read(saved, children, next_year) == Earlier { class_of: [0, 1], departed: [] }
}

test "whatever is saved is read back" (seed: u32) {
  var rng = random.new(seed)
  for _ in 0..20 {
    expect_reads_back(awkward_name(edit rng), awkward_name(edit rng))
  }
}

test "a child and a class that look like headings or ditto marks are read back" {
  expect_reads_back(each("class", "name, notes", "=1"), each("name", "notes", "\"", "a;b", "-"))
}
