// What it means for classes to be balanced. The trades and the balance table both work from this,
// so what's evened out is what's shown.
import ./grade { SpreadColumn, Child, Grade }
import ./reading

// A kind of child that each class should have its share of.
pub data Category { label: Text, children: List<Size> }

pub fn categories(grade: Grade) -> List<Category> {
  // The spread columns' rows come last, and none is left out.
  spec others = grade.spread_columns.flat_map(column => categories_of(column))
  claim result.size >= others.size and result[result.size - others.size..] == others

  children = grade.children
  var all = List<Category>()
  bands = reading.bands(children.filter_map(child => child.reading))
  for band in bands {
    all.push(category("Reading {band.label()}", children, child => {
      child.reading is some(level) and band.has(level)
    }))
  }

  if not bands.is_empty() and children.any(child => child.reading is none) {
    all.push(category("Reading not given", children, child => child.reading is none))
  }

  needs = Set.of(children.flat_map(child => child.support)).keys().sorted()
  for need in needs {
    all.push(category("Support: {need}", children, child => child.support.has(need)))
  }

  // Without this, one class could get the odd child of every need.
  if needs.size > 1 {
    all.push(category("Any support", children, child => not child.support.is_empty()))
  }

  all + grade.spread_columns.flat_map(column => categories_of(column))
}

fn categories_of(column: SpreadColumn) -> List<Category> {
  // Every child is counted exactly once, unless the column is all blank.
  claim result.is_empty() == every value in column.value_of { value is none }
  claim every child in 0..column.value_of.size {
    result.is_empty() or times_counted(result, child) == 1
  }

  // The row that counts them is the one for their own value.
  claim every row in result {
    every child in row.children {
      child < column.value_of.size and match column.value_of[child] {
        some(value) => row.label == "{column.heading}: {value}"
        none => row.label == "{column.heading} not given"
      }
    }
  }

  values = column.values()
  var rows = values.map(value => Category {
    label: "{column.heading}: {value}",
    children: children_with(column, value),
  })

  prove every child, own in column.value_of {
    times_counted(rows, child) == Int(own is not none)
  } by {
    counted_by_own_value(rows, values, child, own)
  }

  blank = children_with(column, none)
  if not rows.is_empty() and not blank.is_empty() {
    rows.push(Category { label: "{column.heading} not given", children: blank })
  }

  rows
}

spec fn times_counted(rows: [Category], child: Int) -> Int {
  rows.sum(row => row.children.count(member => member == child))
}

// If each value has one row, a child is counted once if theirs is among them.
proof fn counted_by_own_value(rows: [Category], values: [Text], child: Int, own: Text?) {
  require rows.size == values.size
  require every later, value in values { not values[..later].has(value) }
  require every at, row in rows {
    row.children.count(member => member == child) == Int(own == values[at])
  }

  claim times_counted(rows, child) == Int(own is some(value) and values.has(value))

  if rows.size > 0 {
    counted_by_own_value(rows[..rows.size - 1], values[..rows.size - 1], child, own)
  }
}

fn children_with(column: SpreadColumn, value: Text?) -> List<Size> {
  claim every child, own in column.value_of {
    result.count(member => member == child) == Int(own == value)
  }

  claim every child in result {
    child < column.value_of.size and column.value_of[child] == value
  }

  List
    .filled_by(column.value_of.size, child => Size(child))
    .filter(child => column.value_of[child] == value)
}

fn category(label: Str, children: [Child], belongs: fn(Child) -> Bool) -> Category {
  var members = List<Size>()
  for at, child in children {
    if belongs(child) { members.push(at) }
  }

  Category { label, children: members }
}

// A number of children that needn't be whole. It's a fraction, since a float can put a share of
// exactly 5 a hair to one side, and so widen its range by a child.
pub data Share { children: Size, split_by: Int } where split_by >= 1

// How many children each class would have if they could be split exactly. The classes are the same
// size, apart from those whose limit is lower.
pub fn even_sizes(grade: Grade) -> List<Share> {
  var children_left = grade.children.size, classes_left = grade.classes.size
  for limit in grade.limits().sorted() {
    if limit >= children_left.ceil_div(classes_left) {
      size = Share { children: children_left, split_by: classes_left }
      return grade.classes.map(class => {
        if class.limit < limit { Share { children: class.limit, split_by: 1 } } else { size }
      })
    }

    children_left -= limit
    classes_left -= 1
  }

  panic("there's a seat for every child")
}

// What a class of this even size should have of a category.
pub fn Category.share(self, even_size: Share, child_count: Size) -> Share {
  Share {
    children: @children.size * even_size.children,
    split_by: child_count * even_size.split_by,
  }
}

pub fn Share.hundredths(self) -> Int { (200 * @children + @split_by) / (2 * @split_by) }

// How far a size or a count may be from its share, rounded either way, for the sake of a friend.
const leeway = 1

pub data Range { fewest: Int, most: Int }

pub fn Share.range(self) -> Range {
  // It allows every count that's less than two children from the share, and no other.
  claim every count: Size {
    (result.outside(count) == 0) == ((count - 2) * @split_by < @children < (count + 2) * @split_by)
  }

  Range { fewest: @children / @split_by - leeway, most: @children.ceil_div(@split_by) + leeway }
}

// By how many children a count is outside the range.
pub fn Range.outside(self, count: Int) -> Int { max(@fewest - count, 0) + max(count - @most, 0) }
