// What it means for classes to be balanced. The trades and the balance table both work from this,
// so what's evened out is what's shown.
import ./grade { Child, Grade }
import ./reading

// A kind of child that each class should have its share of.
pub data Category { label: Text, children: List<Size> }

pub fn categories(children: [Child]) -> List<Category> {
  var all = List<Category>()
  bands = reading.bands(children.filter_map(child => child.reading))
  for band in bands {
    all.push(category("Reading {band.label()}", children, child => {
      child.reading is some(level) and band.has(level)
    }))
  }

  if not bands.is_empty() and children.any(child => child.reading is none) {
    all.push(category("Reading not given", children, child => child.reading is none))
  }

  needs = Set.of(children.flat_map(child => child.support)).keys().sorted()
  for need in needs {
    all.push(category("Support: {need}", children, child => child.support.has(need)))
  }

  // Without this, one class could get the odd child of every need.
  if needs.size > 1 {
    all.push(category("Any support", children, child => not child.support.is_empty()))
  }

  all
}

fn category(label: Str, children: [Child], belongs: fn(Child) -> Bool) -> Category {
  var members = List<Size>()
  for at, child in children {
    if belongs(child) { members.push(at) }
  }

  Category { label, children: members }
}

// How many children each class would have if they could be split exactly. The classes are the same
// size, apart from those whose limit is lower.
pub fn even_sizes(grade: Grade) -> List<F64> {
  var children_left = grade.children.size, classes_left = grade.classes.size
  for limit in grade.limits().sorted() {
    if limit >= children_left.ceil_div(classes_left) {
      size = F64(children_left) / F64(classes_left)
      return grade.classes.map(class => min(F64(class.limit), size))
    }

    children_left -= limit
    classes_left -= 1
  }

  panic("there's a seat for every child")
}
