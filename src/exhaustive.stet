// Gives a small grade the best lists that there are, by trying every placement. The trades can miss
// those, when the only way to them is through lists that are much worse or that break a rule.
import ./board { Board }
import ./placement { Placement }

// Returns `start` if nothing is better, or if there are more than `max_placements` ways to deal the
// groups into the classes that they may be in.
pub fn improve(start: Placement, max_placements: Int) -> Placement {
  claim result.grade == start.grade

  var board = Board(start.grade, start.class_of)
  wheels = board.movable_groups()
  var placements = 1
  for group in wheels {
    choices = start.grade.classes.size - board.groups.ruled_out[group].size
    placements = placements.checked_mul(choices) else return start
  }

  if placements > max_placements { return start }

  var best = copy start.class_of, best_score = board.score
  while next_placement(edit board, wheels, start.class_of) {
    if board.keeps_rules() and board.score < best_score {
      (best, best_score) = (board.class_of_each(), board.score)
    }
  }

  Placement.checked(start.grade, best) else panic("the board knows when it keeps the rules")
}

// Turns the groups like the wheels of an odometer, and returns false once they're all back at the
// start.
fn next_placement(edit board: Board, wheels: [Size], start: [Size]) -> Bool {
  for group in wheels {
    var class = (board.class_of_group(group) + 1) % board.groups_in.size
    while not board.groups.allows(group, class) { class = (class + 1) % board.groups_in.size }
    board.move(group, class)
    if class != start[board.groups.members[group][0]] { return true }
  }

  false
}
