# Reviews

## 2027-01-09, at d0fcdbf, after other columns were spread
In the files below, ` / ` is a line break.

### Bugs
**1. Requests under a slightly wrong heading are dropped, with no warning.** Each of these files
exits with 0 and prints lists that break the request, which shows only as a row of the balance table.

| File | Classes | What it did |
|-|-|-|
| `name,keep out from / Ava,Ms Ito / Ben, / Cal, / Dee,` | `"Ms Ito=2" "Mr Ray=2"` | Put Ava with Ms Ito |
| `name,place with / Ava,Mr Ray / Ben, / Cal, / Dee,` | `"Ms Ito=2" "Mr Ray=2"` | Put Ava with Ms Ito |
| `name,friends,Keep apart / Ava,Ben,Ben and Cal / Ben,Ava, / Cal,, / Dee,,` | `2 2` | Put Ava with Ben |
| `name,friends,Separate from / Ava,Ben,Ben / Ben,Ava,none / Cal,,none / Dee,,none` | `2 2` | Put Ava with Ben |

So it goes under `Keep apart` with first names where the name column has full ones, and under
`apart from` with one misspelled name.

The right answer is exit 2 with a message that names the column, as the build before this ticket
gave for the four files. Rule 7 says that no request is dropped because of a slip in a name or a
heading, and README.md says that a column that looks like requests stops the run. The program does
follow the three cases in NOTES.md, but they fall short of that rule, and by more than the `Not with`
gap that the owner was told of.

**2. A second row of headings becomes a child, unless it has the word "name" by itself.**
- Input: `name,Gender / Ava,F / Ben,M / Student,Gender / Cal,M / Dee,F`, with `3 3`.
- Right answer: exit 2 at row 4. Rule 8 says that a row of headings is never taken for a child, and
  README.md says that a second one stops the run. NOTES.md's finer rules don't cover this row.
- What it did: exited with 0, listed a fifth child called Student, and counted `Gender: Gender`.
  With `2 2`, it said "No lists are possible. There are 5 children", though the four fit.
- `Student name,Gender,support,notes` under `name,Gender,support,notes` is a child too. If the second
  sheet's columns are swapped, as in `Gender,First name / M,Cal / F,Dee`, the lists have children
  called Gender, M and F, and Cal and Dee are on none. `Student,support` under `name,support` was
  already a child before this ticket.

**3. A semicolon file whose last heading ends in ", name" is split at its commas.** This is rare.
- Input: `name;apart;Teacher, name / Ava;Ben;Ito, Kim / Ben;;Ray, Tom`, with `2 2`.
- Right answer: lists with Ava and Ben apart, and `Teacher, name` spread, or at least a refusal.
  Semicolons give the file a name column, and by rule 1 every child is in a class.
- What it did: exited with 0, and listed two children called Kim and Tom. Ava and Ben are on no list.
  With no commas in the teachers' cells, it refused each row for having "1 cell".

### For the owner to decide
These are as README.md, NOTES.md or the ticket says, but could hurt a user.
- **Classes under any other heading are spread.** `Placement`, with `Mr Ray` on Ava's row alone, put
  her with Ms Ito. Should a mostly blank column of next year's classes stop the run?
- **A sound column is refused if most of its values are also children's names.** With children called
  Taylor and Morgan, this year's teachers can't be Taylor, Morgan and Lee. The message says to
  correct the heading, but no heading would do. Seasons of birth fail with a Summer and an Autumn.
- **Private remarks are printed unless their heading is exactly `notes`.** Under `comments`, up to 20
  are spread, and the table shows `comments: parents divorcing; keep from Ben` with a 1 under the
  child's class.
- **`--save` replaces a grade whose headings are `name,class`** if it's another grade's, or if the
  grade came through a pipe, as in `cat g.csv | classlists /dev/stdin 2 2 --save g.csv`. This year's
  classes are then lost.
- **Saved lists are now accepted as the grade.** Giving them in its place by mistake makes new lists
  that know of no separations.
- **A count that's out of range isn't marked.** With 100 children and 30 columns, the counts were 22
  children outside their ranges in all, and the report didn't say so.

### Tried, and found sound
- 1,500 drawn grades of 2 to 13 children, with up to four other columns, blanks, every kind of
  request and earlier lists, against a separate model that tries every placement. The verdict, the
  ranking and the balance table's counts agreed. Those with lists and no other columns gave the same
  report as the build before the ticket.
- 24 grades of 24 to 500, built from known lists with every count in range and a friend for
  everyone. It found lists as good each time. In 18 more, of 48 to 120, no swap of two children
  would have done better on sizes, ranges or friends.
- Revising grades of 50 to 2,000 with other columns: an added class, many newcomers, new requests.
- 2,000 children in 80 classes took 23 s with two other columns, and two minutes with 30.
- Saving over the grade by another path, a link or a hard link, into a missing folder, and with the
  report going to a full disk. Lists cut short, and the largest limits.
- Ditto marks, paired stray quotes, control characters and invisible ones in other columns.
