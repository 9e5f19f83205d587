// Looks up the children and classes that a file names.
import ./grade { Class }
import ./mistakes { Mistake }
import ./spelling { key_of }

// A cell of the name column, once it's been tidied.
pub data NameCell { row: Int, name: Text }

// Maps the key of each name to its position. Each child needs a name of their own.
pub fn index_names(cells: [NameCell], edit mistakes: List<Mistake>) -> Map<Text, Size> {
  claim if mistakes.is_empty() { is_index_of(cells, result) }

  var position_of = Map<Text, Size>()
  for at, cell in cells {
    name = cell.name
    key = key_of(name)
    problem: Text = if name.is_empty() {
      "the name is blank"
    } else if name.has(';') or name.char_list().any(char => char.is_unsafe_to_print()) {
      "\"{name}\" has a semicolon or a control character in it"
    } else if position_of.get(key) is some(earlier) {
      "\"{name}\" is also in row {cells[earlier].row}; add a surname to tell them apart"
    } else {
      position_of[key] = at
      continue
    }

    mistakes.push(Mistake { row: cell.row, message: problem })
  }

  position_of
}

pub spec fn is_index_of(cells: [NameCell], position_of: Map<Text, Size>) -> Bool {
  (every key, at in position_of { at < cells.size and key_of(cells[at].name) == key })
    and every at, cell in cells { position_of.get(key_of(cell.name)) == at }
}

// The row and the heading say where the name is, in case it's a mistake.
pub fn class_called(
  name: Str,
  row: Int,
  heading: Str,
  classes: [Class],
  edit mistakes: List<Mistake>,
) -> Size? {
  claim mistakes.size == old mistakes.size + Int(result is none)
  claim if result is some(class) { is_called(classes, class, name) }

  key = key_of(name)
  found = classes.find_where(class => key_of(class.name) == key)
  if found is none {
    known = classes.map(class => class.name).join("; ")
    message = "\"{name}\", under {heading}, isn't one of the classes: {known}"
    mistakes.push(Mistake { row, message })
  }

  found
}

pub spec fn is_called(classes: [Class], class: Size, name: Str) -> Bool {
  class < classes.size and key_of(classes[class].name) == key_of(name)
}
