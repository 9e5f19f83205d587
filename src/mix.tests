import ./roster
import ./samples { plain_grade, with_mix, with_spread_column }

fn rows_for(grade: Grade) -> List<Text> {
  categories(grade).map(each => "{each.label} {each.children}")
}

fn categories_in(text: Str) -> List<Text> {
  rows_for(Grade { children: roster.read(text).children, requests: [], classes: [] })
}

test "there's a category for each reading level and each need" {
  expect categories_in("name,reading,support\nAnn,2,IEP\nBo,1,\nCy,,IEP;ELL\nDi,2,\n") == [
    "Reading 1 [1]",
    "Reading 2 [0, 3]",
    "Reading not given [2]",
    "Support: ELL [2]",
    "Support: IEP [0, 2]",
    "Any support [0, 2]",
  ]
}

test "there's none for what the file doesn't have" {
  expect categories_in("name\nAnn\n").is_empty()
  expect categories_in("name,support\nAnn,IEP\n") == ["Support: IEP [0]"]
}

test "other columns come last, each with its values as they first appear and then its blanks" {
  var grade = with_mix(plain_grade(4, [4]), "", "IEP ELL")
  for (heading, cells) in [("Room", "- Oak Elm Oak"), ("Lunch", "-"), ("Bus", "yes no")] {
    grade = with_spread_column(grade, heading, cells)
  }

  expect rows_for(grade) == [
    "Support: ELL [1]",
    "Support: IEP [0]",
    "Any support [0, 1]",
    "Room: Oak [1, 3]",
    "Room: Elm [2]",
    "Room not given [0]",
    "Bus: yes [0, 2]",
    "Bus: no [1, 3]",
  ]
}

fn sizes_for(child_count: Size, limits: [Int]) -> List<F64> {
  even_sizes(plain_grade(child_count, limits)).map(size => F64(size.children) / F64(size.split_by))
}

test "sizes are as even as the limits allow" {
  expect sizes_for(45, [30, 24]) == [22.5, 22.5]
  expect sizes_for(45, [30, 22]) == [23.0, 22.0]
  expect sizes_for(60, [Int.max_value(), 10, 24]) == [26.0, 10.0, 24.0]
  expect sizes_for(1, [1, 1]) == [0.5, 0.5]
}

// The fewest and the most that the first class may have of a row with this total.
fn range_for(total: Size, child_count: Size, limits: [Int]) -> (Int, Int) {
  row = Category { label: "row", children: List.filled_by(total, child => Size(child)) }
  range = row.share(even_sizes(plain_grade(child_count, limits))[0], child_count).range()
  (range.fewest, range.most)
}

test range_for {
  20, 100, [27, 27, 27, 27] => (4, 6)
  31, 100, [27, 27, 27, 27] => (6, 9)
  15, 100, [40, 40, 40]     => (4, 6)
  30, 60, [10, 30, 30]      => (4, 6)
  30, 60, [30, 30, 10]      => (11, 14)
}

test "a whole share allows one child either way, even where the even size isn't whole" {
  for class_count in 2..8 {
    for child_count in 5 * class_count..150 {
      expect range_for(5 * class_count, child_count, List.filled(class_count, 99)) == (4, 6)
    }
  }
}
