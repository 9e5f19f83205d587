import ./roster
import ./samples { plain_grade }

fn categories_in(text: Str) -> List<Text> {
  categories(roster.read(text).children).map(each => "{each.label} {each.children}")
}

test "there's a category for each reading level and each need" {
  expect categories_in("name,reading,support\nAnn,2,IEP\nBo,1,\nCy,,IEP;ELL\nDi,2,\n") == [
    "Reading 1 [1]",
    "Reading 2 [0, 3]",
    "Reading not given [2]",
    "Support: ELL [2]",
    "Support: IEP [0, 2]",
    "Any support [0, 2]",
  ]
}

test "there's none for what the file doesn't have" {
  expect categories_in("name\nAnn\n").is_empty()
  expect categories_in("name,support\nAnn,IEP\n") == ["Support: IEP [0]"]
}

test "sizes are as even as the limits allow" {
  expect even_sizes(plain_grade(45, [30, 24])) == [22.5, 22.5]
  expect even_sizes(plain_grade(45, [30, 22])) == [23.0, 22.0]
  expect even_sizes(plain_grade(60, [Int.max_value(), 10, 24])) == [26.0, 10.0, 24.0]
  expect even_sizes(plain_grade(1, [1, 1])) == [0.5, 0.5]
}
