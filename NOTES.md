# Notes

## Open questions
None.

## Rules that must always hold
1. Every child is in exactly one class.
2. No class has more children than its limit.
3. Children who must be apart never share a class, however much that would help the balance.
4. Children who must be together always share a class.
5. Every child who has none of their chosen friends in their class is named in the report, including
   one who lost their last friend to a range.
6. Requests are only called impossible if they are, and the ones that are shown really conflict.
7. No request is dropped because of a slip in the file, such as a misspelled name or heading.
8. A row of headings is never taken for a child, within the limit of the rules below. They can only
   catch a row that has a known heading in the name column, or has "name" by itself. So
   `Student,Gender` is taken for a child.
9. No request or limit is ever given up to bring a count into range.
10. No child is in a class that their row rules out.
11. Nobody is moved if the limits and requests can be kept without it. If the program can't tell
    whether they can, it gives up.
12. Every child who is moved is named in the report.
13. Earlier lists never make a grade impossible, and are never part of a conflict.
14. Saving never destroys anything but earlier lists, and a save that fails leaves them whole.
15. Every child is counted in exactly one row of each column that's spread.
16. A file that was accepted before other columns were spread gives the same report as it did then,
    except where the rules below on stray quotes, reading bands, missing seats and the time to narrow
    a conflict say otherwise.
17. No column is spread unless `--spread` names it, so no request is lost to a wrong heading.
18. When classes are said to be short of seats, both numbers are true.

## Other rules
- A friend is a wish. Only the limits and the requests (together, apart, place in and keep out of)
  can make a grade impossible.
- One chosen friend in the class is enough, and the choice needn't be returned.
- Within the limits and requests, lists are ranked by the fewest children moved; then by near-even
  sizes; then by how many children the counts are outside their ranges, added up over all rows and
  classes; then by the fewest children without a friend; and then by the evenest mix.
- A small grade gets the best lists by that ranking. It's small if there are at most a million
  ways, times the effort, to deal it into the classes. Children who must be together count as one,
  and are only dealt to the classes that their rows allow. When nobody need move, only the newly
  placed are dealt.
- Class requests and earlier lists don't change even sizes or shares.
- An even size is the same for every class, except one whose limit is lower. Near-even is within one
  child of that, rounded either way.
- A class's share of a row of the balance table is the row's total, times the class's even size,
  divided by the number of children. Its range runs from the share rounded down, less one, to the
  share rounded up, plus one. Every row below "Children" has ranges.
- A range is never a reason to refuse a grade. Where requests force a count outside, the lists come
  as near as they can.
- More than five different reading levels are cut into five bands of neighboring levels, so that the
  squares of their sizes add up to the least. On a tie, the lowest band is smallest, and then the
  next. It's the bands that are balanced and shown.
- A is the weakest letter. "below" means low, "on" and "medium" mean middle, and "above" means high.
  A number may have up to three decimal places.
- A blank, "-", "no", "none" or "n/a" means no reading level, or no need. Children with no reading
  level are spread like a level of their own.
- Under support, "N", "0" and "FALSE" mean no need too, also as one item in a list. "Y", "1" and
  "TRUE" are needs like any other. Under reading, "N" and "0" are levels.
- `--spread` may name any heading but the nine known ones, even `class`. Naming one twice is harmless.
  In its column, a whole cell is one value, and only a blank one has none. More than 20 different
  values, or a heading that's there twice, is a mistake. So is a ditto mark, or a cell or heading
  that seems to hide rows. It's never refused for looking like requests.
- Each value has a row of the balance table, as first spelled in its column, and any blanks have a
  last one. A column that's all blank has none. They follow the other rows, in the file's order, and
  count as a row of support does, but not toward "Any support". Values aren't listed or saved.
- Names, classes, needs, values and headings match whatever their case, spacing, invisible
  characters, and kind of apostrophe or hyphen. A cell with nothing visible in it is blank.
- Semicolons or line breaks separate the names in a cell. Commas also separate needs. So a class
  with a semicolon in its name can't be named in a request.
- The file may be separated by commas, semicolons or tabs, whichever gives it a name column and no
  heading but known ones and those that `--spread` names. Blank rows are skipped, and every other
  row needs as many cells as the headings. A line may end in LF, CR LF or CR, even in one file.
- A cell may have several lines, but one that looks like rows between two stray quotes or ditto
  marks is a mistake, even if it was meant. That's one which begins or ends with the file's
  separator, or has a middle line with just a row's separators. It's also one whose first and last
  lines, with its quotes taken as plain text, would each be a row with at least as many cells as the
  headings. Another cell of several lines counts as one cell of such a row. In a file separated by
  commas, the columns that name children or request classes are exempt, since a swallowed row there
  isn't anyone's name.
- So a note of several lines that can't be told from stray quotes is refused. Losing a child is
  worse than retyping a note.
- A row repeats the headings, and is a mistake, if its name is a known heading. So does one that has
  nothing but known headings, with "name" among them, in any order and with any separator. Under
  `name,notes`, the row `comments,name` is a child. "class" isn't a known heading.
- A row with "name" in it also repeats the headings if the file has a column to spread, and any cell
  but the row's note is a heading. For rows with "name" in them, the file's own headings count too.
- A ditto mark is any name, need or level that has a quote mark of some kind, and no letter or digit.
- It's a mistake in the file for a row to name its own child, or for there to be no children.
- A child may choose a friend whom they must be apart from. The separation wins.
- Children who chose no friends are listed separately, and don't count as placed without one.
- Each list is in the order of the file. An unnamed class is "Class N", by its position.
- If the whole grade has too few seats, the report says that in place of a conflict. Failing that,
  it takes the fewest classes that are short of the most seats, going by each child's own class
  requests alone. If more than ten children are confined to those, it says that in place of a
  conflict, with the classes in the command line's order. A child who's allowed no class isn't counted.
- If the whole grade is too hard to decide, a conflict among one child and those they have requests
  with is still looked for before giving up.
- If narrowing a conflict takes too long, it's shown as it stands, with a line that says so. It may
  work in proportion to the effort and the grade's size, taken as at least 100, so that it comes
  within README.md's times. That's counted in steps, so every machine shows the same conflict.
- A `place in` cell is one request, and each class under `keep out of` is one. A class that's under
  both on one row isn't a mistake in the file. The child is kept out of it.
- A conflict shows its pairs, and then its class requests in the file's order, with a row's
  `place in` first, and classes in the command line's order, joined by "or".
- Saved lists have each name just as the report does, even one that a spreadsheet would take for a
  formula or a date. They begin with a byte-order mark if they aren't all ASCII, as Excel needs.
- `--save` replaces a file whose headings are name and class, in either order, whatever children and
  classes it lists. It refuses one that's empty, can't be read as CSV, or has anything in another
  column. It does so before looking for lists, so even for an impossible grade. It never replaces
  the grade's own file, even one with just those headings.
- The old lists are only replaced once the whole report has been written, so that no move is saved
  without having been named.
- LISTS needs both of its headings, and is read by the rules above for the grade's file. A class
  cell there holds one class, which has to be known even if the child is no longer in the grade.
  With no rows, every child is newly placed.
