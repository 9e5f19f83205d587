# Notes

## Open questions
- **Is a friend a promise or a wish?** The spec has children who are placed without one, so it's a
  wish. Only together and apart requests and the limits can make a grade impossible.
- **Does "without one of their chosen friends" mean with none of them?** It's read that way: one
  chosen friend in the class is enough, and the choice needn't be returned.
- **Which comes first, friends or balance?** Friends come before the mix of reading levels and
  support needs. But they can only take a class one child past an even size, since otherwise one
  popular child could fill a class and leave another empty. The mix has no such floor: if children
  choose one friend each, at their own level, a class can get nearly all the weakest readers so that
  two more children have a friend. The alternative is to cap how uneven the mix may be, and name
  more children as without a friend.
- **Should a note of several lines ever be refused?** Two ditto marks can't be told from a note that
  has its commas in just the same places. Losing a child is worse than retyping a note, so it is.
- **Is a row with only some known headings a row of headings?** Under `name,notes`, the row
  `comments,name` can't be told from a child called "comments" whose note is "name", and is read as
  that. It could be refused, but then a note could no longer be anything.

## Rules that must always hold
1. Every child is in exactly one class.
2. No class has more children than its limit.
3. Children who must be apart never share a class, however much that would help the balance.
4. Children who must be together always share a class.
5. Every child who has none of their chosen friends in their class is named in the report.
6. Requests are only called impossible if they are, and the ones that are shown really conflict.
7. No request is dropped because of a slip in the file, such as a misspelled name or heading.
8. A row of headings is never taken for a child.

## Other rules
- Within the limits and requests, lists are ranked by near-even sizes, then by the fewest children
  without a friend, and then by the evenest mix.
- A small grade gets the best lists by that ranking. It's small if there are at most a million
  ways, times the effort, to deal it into the classes. Children who must be together count as one.
- An even size is the same for every class, except one whose limit is lower. Near-even is within one
  child of that, rounded either way. A smaller class gets a smaller share of each level and need.
- More than five different reading levels are cut into at most five bands of about equal size, and
  it's the bands that are balanced and shown.
- A is the weakest letter. "below" means low, "on" and "medium" mean middle, and "above" means high.
  A number may have up to three decimal places.
- A blank, "-", "no", "none" or "n/a" means no reading level, or no need. Children with no reading
  level are spread like a level of their own.
- Under support, "N", "0" and "FALSE" mean no need too, also as one item in a list. "Y", "1" and
  "TRUE" are needs like any other. Under reading, "N" and "0" are levels.
- Names, needs and headings match whatever their case, spacing, invisible characters, and kind of
  apostrophe or hyphen. A cell with nothing visible in it is blank.
- Semicolons or line breaks separate the names in a cell. Commas also separate needs.
- The file may be separated by commas, semicolons or tabs. Blank rows are skipped, and every other
  row needs as many cells as the headings. A line may end in LF, CR LF or CR, even in one file.
- A cell may have several lines, but one that looks like rows between two stray quotes or ditto
  marks is a mistake, even if it was meant. That's one which begins or ends with the file's
  separator, or has just the separators that those rows would. In a file separated by commas,
  friends, together and apart are exempt, since a swallowed row there isn't anyone's name.
- A row repeats the headings, and is a mistake, if its name is a known heading. So does one that has
  nothing but known headings, with "name" among them, in any order and with any separator.
- A ditto mark is any name, need or level that has a quote mark of some kind, and no letter or digit.
- It's a mistake in the file for a row to name its own child, or for there to be no children.
- A child may choose a friend whom they must be apart from. The separation wins.
- Children who chose no friends are listed separately, and don't count as placed without one.
- Each list is in the order of the file. An unnamed class is "Class N", by its position.
- If there are too few seats, the report says that in place of a conflict.
- If the whole grade is too hard to decide, a conflict among one child and those they have requests
  with is still looked for before giving up.
- If narrowing a conflict takes too long, it's shown as it stands, with a line that says so.
