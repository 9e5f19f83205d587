# Notes

## Open questions
None.

## Rules that must always hold
1. Every child is in exactly one class.
2. Every limit and request is kept, however much giving one up would help the balance or bring a
   count into range. No class has more children than its limit. Children who must be apart never
   share a class, and those who must be together always do. No child is in a class that their row
   rules out.
3. Every child who has none of their chosen friends in their class is named in the report, including
   one who lost their last friend to a range.
4. A grade is only called impossible if it is, and the reason that's given is true: the requests that
   are shown really conflict, and both numbers in a shortage of seats are right. Earlier lists never
   make a grade impossible, and are never part of a conflict.
5. No request is dropped because of a slip in the file, such as a misspelled name or heading. So no
   column is spread unless `--spread` names it.
6. A row of headings is never taken for a child, within the limit of the rules below. They can only
   catch a row that has a known heading in the name column, or has "name" by itself. So
   `Student,Gender` is taken for a child.
7. Nobody is moved if the limits and requests can be kept without it. If the program can't tell
   whether they can, it gives up.
8. Every child who is moved is named in the report.
9. Saving never destroys anything but earlier lists, and a save that fails leaves them whole.
10. Every child is counted in exactly one row of each column that's spread.

## Other rules
These are the ones that neither SPEC.md nor README.md gives.

### Choosing the lists
- A friend is a wish, and never makes a grade impossible. One chosen friend in the class is enough,
  and the choice needn't be returned. A child may choose a friend whom they must be apart from, and
  the separation wins.
- An even size is the same for every class, except one whose limit is lower. Near-even is within one
  child of that, rounded either way.
- A class's share of a row of the balance table is the row's total, times the class's even size,
  divided by the number of children. Every row below "Children" has shares and ranges. Class requests
  and earlier lists don't change even sizes or shares.
- In the ranking, ranges count by how many children the counts are outside them, added up over all
  rows and classes. Friends count by how many children have none.
- A grade is small if there are at most a million ways, times the effort, to deal it into the
  classes. Children who must be together count as one, and are only dealt to the classes that their
  rows allow.
- The evenest reading bands are those whose squared sizes add up to the least. On a tie, the lowest
  band is smallest, and then the next. Children with no reading level are spread like a level of
  their own.

### The report
- Each list is in the order of the file. An unnamed class is "Class N", by its position.
- Children who chose no friends are listed separately, and don't count as placed without one.
- A spread column's values are shown as first spelled in it, and its blanks come last. Such rows
  follow the others, in the file's order. They count as a row of support does, but not toward "Any
  support".

### Impossible grades
- A shortage of seats in the whole grade is reported ahead of any other reason. A shortage in some
  classes goes by each child's own class requests alone, and doesn't count a child who's allowed no
  class. It shows the classes in the command line's order.
- If the whole grade is too hard to decide, a conflict among one child and those they have requests
  with is still looked for before giving up.
- The work of narrowing a conflict is in proportion to the effort and to the grade's size, taken as
  at least 100. It's counted in steps, so every machine shows the same conflict.
- A `place in` cell is one request, and each class under `keep out of` is one. A class that's under
  both on one row isn't a mistake in the file. The child is kept out of it.
- A conflict shows its pairs, and then its class requests in the file's order, with a row's
  `place in` first, and classes in the command line's order, joined by "or".

### What a cell means
- Names, classes, needs, values and headings match whatever their case, the spaces around them, the
  amount of space between their words, and any invisible characters. An accent may be typed as part
  of its letter or after it, but `Zoe` isn't `Zoë`.
- The apostrophes `'`, `‘`, `’` and `ʼ` match each other, and so do `-` and the hyphens and dashes
  from U+2010 to U+2014. Other marks don't, so `O´Brien` isn't `O'Brien`. Case goes by Unicode's
  default rules and not the Turkish ones, so `IŞIK` isn't `Işık`.
- A cell with nothing visible in it is blank.
- Semicolons or line breaks separate the names in a cell. Commas also separate needs. So a class
  with a semicolon in its name can't be named in a request.
- A is the weakest letter. "below" means low, "on" and "medium" mean middle, and "above" means high.
  A number may have up to three decimal places.
- A blank, "-", "no", "none" or "n/a" means no reading level, or no need. Under support, a word for
  no need may also be one item in a list, and "Y", "1" and "TRUE" are needs like any other. Under
  reading, "N" and "0" are levels.
- `class` isn't a known heading, so `--spread` may name it. Naming a column twice is harmless.

### Mistakes in a file
- The file may be separated by commas, semicolons or tabs, whichever gives it a name column and no
  heading but known ones and those that `--spread` names. Blank rows are skipped, and every other
  row needs as many cells as the headings. A line may end in LF, CR LF or CR, even in one file.
- It's a mistake for a row to name its own child, or for there to be no children.
- Besides the case in README.md, a cell of several lines is taken for stray quotes if it begins or
  ends with the file's separator, or has a middle line with just a row's separators. In README.md's
  case, another cell of several lines counts as one cell of its row. In a file separated by commas,
  the columns that name children or request classes are exempt from all three, since a swallowed row
  there isn't anyone's name.
- A ditto mark is any name, need, level or spread value that has a quote mark of some kind, and no
  letter or digit. The heading of a spread column is checked for ditto marks and stray quotes too.
- A row repeats the headings if its name is a known heading. So does one that has nothing but known
  headings or the file's own, with "name" among them, in any order and with any separator. Under
  `name,notes`, the row `comments,name` is a child.
- If the file has a column to spread, a row with "name" in it also repeats the headings if any cell
  but its note is a known heading or one of the file's own.

### Saved lists
- They have each name just as the report does, even one that a spreadsheet would take for a formula
  or a date. They begin with a byte-order mark if they aren't all ASCII, as Excel needs.
- `--save` replaces lists whose two headings are in either order, whatever children and classes they
  have. It refuses a file that's empty, can't be read as CSV, or has anything in another column. It
  does so before looking for lists, so even for an impossible grade.
- The file that `--from` names needs both of its headings, and is read by the rules for the grade's
  file. A class cell there holds one class, which has to be known even if the child is no longer in
  the grade. With no rows, every child is newly placed.
