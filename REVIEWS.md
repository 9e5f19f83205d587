# Reviews

## 2027-01-09, at d0fcdbf, after other columns were spread
In the files below, ` / ` is a line break.

### Bugs
**1. Requests under a slightly wrong heading are dropped, with no warning.** Each of these files
exits with 0 and prints lists that break the request, which shows only as a row of the balance table.

| File | Classes | What it did |
|-|-|-|
| `name,keep out from / Ava,Ms Ito / Ben, / Cal, / Dee,` | `"Ms Ito=2" "Mr Ray=2"` | Put Ava with Ms Ito |
| `name,place with / Ava,Mr Ray / Ben, / Cal, / Dee,` | `"Ms Ito=2" "Mr Ray=2"` | Put Ava with Ms Ito |
| `name,friends,Keep apart / Ava,Ben,Ben and Cal / Ben,Ava, / Cal,, / Dee,,` | `2 2` | Put Ava with Ben |
| `name,friends,Separate from / Ava,Ben,Ben / Ben,Ava,none / Cal,,none / Dee,,none` | `2 2` | Put Ava with Ben |

So it goes under `Keep apart` with first names where the name column has full ones, and under
`apart from` with one misspelled name.

The right answer is exit 2 with a message that names the column, as the build before this ticket
gave for the four files. Rule 7 says that no request is dropped because of a slip in a name or a
heading, and README.md says that a column that looks like requests stops the run. The program does
follow the three cases in NOTES.md, but they fall short of that rule, and by more than the `Not with`
gap that the owner was told of.

**2. A second row of headings becomes a child, unless it has the word "name" by itself.**
- Input: `name,Gender / Ava,F / Ben,M / Student,Gender / Cal,M / Dee,F`, with `3 3`.
- Right answer: exit 2 at row 4. Rule 8 says that a row of headings is never taken for a child, and
  README.md says that a second one stops the run. NOTES.md's finer rules don't cover this row.
- What it did: exited with 0, listed a fifth child called Student, and counted `Gender: Gender`.
  With `2 2`, it said "No lists are possible. There are 5 children", though the four fit.
- `Student name,Gender,support,notes` under `name,Gender,support,notes` is a child too. If the second
  sheet's columns are swapped, as in `Gender,First name / M,Cal / F,Dee`, the lists have children
  called Gender, M and F, and Cal and Dee are on none. `Student,support` under `name,support` was
  already a child before this ticket.

**3. A semicolon file whose last heading ends in ", name" is split at its commas.** This is rare.
- Input: `name;apart;Teacher, name / Ava;Ben;Ito, Kim / Ben;;Ray, Tom`, with `2 2`.
- Right answer: lists with Ava and Ben apart, and `Teacher, name` spread, or at least a refusal.
  Semicolons give the file a name column, and by rule 1 every child is in a class.
- What it did: exited with 0, and listed two children called Kim and Tom. Ava and Ben are on no list.
  With no commas in the teachers' cells, it refused each row for having "1 cell".

### For the owner to decide
These are as README.md, NOTES.md or the ticket says, but could hurt a user.
- **Classes under any other heading are spread.** `Placement`, with `Mr Ray` on Ava's row alone, put
  her with Ms Ito. Should a mostly blank column of next year's classes stop the run?
- **A sound column is refused if most of its values are also children's names.** With children called
  Taylor and Morgan, this year's teachers can't be Taylor, Morgan and Lee. The message says to
  correct the heading, but no heading would do. Seasons of birth fail with a Summer and an Autumn.
- **Private remarks are printed unless their heading is exactly `notes`.** Under `comments`, up to 20
  are spread, and the table shows `comments: parents divorcing; keep from Ben` with a 1 under the
  child's class.
- **`--save` replaces a grade whose headings are `name,class`** if it's another grade's, or if the
  grade came through a pipe, as in `cat g.csv | classlists /dev/stdin 2 2 --save g.csv`. This year's
  classes are then lost.
- **Saved lists are now accepted as the grade.** Giving them in its place by mistake makes new lists
  that know of no separations.
- **A count that's out of range isn't marked.** With 100 children and 30 columns, the counts were 22
  children outside their ranges in all, and the report didn't say so.

### Tried, and found sound
- 1,500 drawn grades of 2 to 13 children, with up to four other columns, blanks, every kind of
  request and earlier lists, against a separate model that tries every placement. The verdict, the
  ranking and the balance table's counts agreed. Those with lists and no other columns gave the same
  report as the build before the ticket.
- 24 grades of 24 to 500, built from known lists with every count in range and a friend for
  everyone. It found lists as good each time. In 18 more, of 48 to 120, no swap of two children
  would have done better on sizes, ranges or friends.
- Revising grades of 50 to 2,000 with other columns: an added class, many newcomers, new requests.
- 2,000 children in 80 classes took 23 s with two other columns, and two minutes with 30.
- Saving over the grade by another path, a link or a hard link, into a missing folder, and with the
  report going to a full disk. Lists cut short, and the largest limits.
- Ditto marks, paired stray quotes, control characters and invisible ones in other columns.

## 2027-01-09, at 364b532, a second look at the same code
This looked where the review above didn't: large conflicts, class requests in bulk, harder revisions,
reading bands, and a save that's disturbed. The three bugs above are still open.

### Bugs
**4. A child is lost, and a separation dropped, after an unclosed quote in a cell with a comma.** It
takes a second stray quote just below, such as an inch mark, so it's rare, and only in a file that
was edited as text.
- Input: `name,notes,apart / Ava,"shy, quiet,Cal / Ben,4 ft 2", / Cal,, / Dee,,`, with `2 2`.
- Right answer: exit 2 at row 2, as when that note has no comma. By rules 1 and 7, every child is in
  a class, and no request is dropped because of a slip. NOTES.md's finer rule for stray quotes lets
  this through, though a comma is the usual reason to open a quote.
- What it did: exited with 0 and no warning. Ben is on no list, and Ava is in a class with Cal.
- It isn't only notes. `name,support / Ava,"IEP, ELL / Ben,ELL" / Cal, / Dee,` loses Ben too, and
  gives Ava a need called Ben.

**5. Saying that a program's classes are one seat short takes minutes.**
- Input: 600 children and 24 classes of 25, where the first six are for a program such as immersion.
  The 149 in it are placed in those six, and the other 451 are kept out of them.

      python3 -c '
      six = ";".join(f"Class {n}" for n in range(1, 7))
      print("name,place in,keep out of")
      for i in range(600): print(f"k{i},{six}," if i < 149 else f"k{i},,{six}")' > tmp/g.csv
      tmp/main tmp/g.csv $(yes 25 | head -24)

- Right answer: exit 1 within seconds, since 451 children can't have 450 seats. NOTES.md says that a
  conflict which takes too long to narrow is shown as it stands, and README.md gives a minute and a
  half for a grade of 2,000. With k149's request blanked, lists come in about a second.
- What it did: printed nothing for 279 s, and then the right verdict. With a quarter of the classes
  set aside in the same way, 300 children took 9 s, 400 took 33 s, and 500 took 90 s. I stopped 800
  after nine minutes. With `place in` alone, 501 of 1,000 children for 500 seats took 63 s.

### For the owner to decide
These are as README.md or NOTES.md says, but could hurt a user.
- **One odd reading level can put all the weakest readers in one class, unseen.** Take 100 children
  in four classes, with 8, 22, 40, 22 and 8 at levels 1 to 5, where each at level 1 chose the next in
  a ring. Each class gets two of those. Change one child's 3 to 3.5, and all eight share a class,
  while the table shows `Reading 1 to 2` as 8, 7, 7, 8. The bands then hold 30, 39, 1 and 30
  children, which is hardly "about equal size". Should six or seven levels be banded at all?
- **A shortage of seats in some classes isn't shown as "a small group of requests".** The conflict in
  bug 5 has 2,706 requests, and never says that 451 children have 450 seats. A grade of 100 gave 75.
  Should that be said in a line, as it is when the whole grade is short of seats?
- **Edits to the lists during a run are lost.** With `--from l.csv --save l.csv`, I changed a child's
  class in l.csv before the run ended. It put the old class back, and exited with 0 and no warning.
- **Sizes can be far from even if most children are in large together groups.** One drawn grade of
  143, in groups of up to 12 with many separations, got classes of 15 to 28, even at `--effort 10`.
  It was built from classes of 23 and 24. README.md's list of what a large grade may miss leaves
  out sizes.
- **Some ways of typing a name don't match,** though NOTES.md says that case and the kind of
  apostrophe don't matter: `O´Brien` for `O'Brien`, and Turkish `IŞIK` for `Işık`. A request that's
  typed so stops the run, so it isn't lost.

### Tried, and found sound
- 1,100 revisions of 60 to 200 children, built from known lists, with together groups, class requests,
  an added class, and up to 80% newcomers. All but one moved no more than the known lists did, and
  that one moved 3 for 2. In 54 more, where whole circles of friends had to move, nobody lost a friend.
- 700 new grades of 60 to 300, built from known lists, many with every seat taken or with large
  together groups. All got near-even lists but the grade of 143 above, and one like it that gave up.
- 400 grades of 75 to 250, each with one of 13 kinds of conflict put in. All but six got a narrowed
  conflict. Those six had eight or more children or pairs who were all apart, and the program said
  that it gave up, or that the conflict wasn't narrowed.
- 1,635 grades with odd characters in children's and classes' names, saved and read back unchanged.
- A run that's interrupted, killed or has its pipe closed while saving leaves the old lists whole,
  though a signal leaves a hidden temporary file beside them. Another kind of file that's put in
  their place during the run is kept. Saving through a link keeps the link and the file's mode.
- A byte-order mark before quoted headings, spaces around quotes in a tab file, decimal commas, row
  numbers after blank rows and long cells, and odd options and paths.
