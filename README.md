# Next Year's Class Lists

`classlists` divides a school grade into balanced classes. It keeps the pairs who must be together
or apart, tries to give each child a friend they chose, and evens out reading levels, support needs
and any other column that you name, such as gender. It prints the lists, a balance table and the
children who were left without a friend. A child can be placed in a class or kept out of one, and
lists can be saved and revised without a reshuffle.

## Running it

    stet build -o tmp/classlists
    tmp/classlists examples/grade.csv "Ms Ito=18" "Mr Ray=18" "Ms Diaz=16"

After the file comes each class's limit, with a name if you like. If the requests are impossible,
it prints a few that conflict:

    $ tmp/classlists examples/grade.csv 25 25
    No lists are possible. With 2 classes of at most 25, 25, these requests conflict:
      Ben and Jack must be apart
      Ben and Omar must be apart
      Jack and Omar must be apart
    Dropping any one of them ends this conflict, though there may be others.

If class requests confine more than ten children to classes that can't hold them, it says that instead:

    No lists are possible. 31 children can only be in Ms Ito or Mr Ray, which can only hold 30.
    Raise a limit or drop a class request.

The same input gives the same lists. `--seed 2` gives others to compare, and `--effort 10` works ten
times as long. A grade of 100 takes 1 to 3 seconds, and one of 2,000 up to a minute and a half. A
conflict comes within those times too, so a very large one may not be narrowed. Its last line says so.

It exits with 0 for lists, 1 if none are possible, 2 for a mistake in the input or a file that it
won't save over, 3 if it gave up, and 4 if the report couldn't be written or the lists couldn't be
saved, or 141 if that's because a pipe was closed.

## Saving and revising
    tmp/classlists spring.csv "Ms Ito=24" "Mr Ray=24" --save lists.csv
    tmp/classlists august.csv "Ms Ito=24" "Mr Ray=24" --from lists.csv --save lists.csv

`--save` writes a CSV with each child's `name` and `class`. It only replaces a file that has just
those two headings and isn't the grade's own, and only once the whole report is out. If anything
fails, the old file stays.

`--from` starts from such a file, which you may edit in a spreadsheet. Blank a child's class to have
them placed afresh. Only a limit or a request ever moves a child, so a class that you add only gets
newcomers until you lower the other limits. The report ends with who was moved, who was newly placed
and who is no longer in the grade.

How far the count of moves can be relied on:
- **If nobody need move, nobody does,** at any size. If it can't tell, it gives up.
- **A small grade gets the fewest moves,** and the best lists with that many.
- **In a large grade, the fewest is an aim.** The search finds the fewest unless its time runs out,
  and the report doesn't say if it did. In trials with 75 to 200 children, every seat taken and about
  one separation a child or fewer, two new requests usually moved up to 4, and never more than 8.
  Ten times the effort never moved fewer, even with 10 new requests and 20 newcomers at once. Grades
  of 2,000 had just a few trials, with like counts. With three separations a child, two requests
  could move 20 or more, which may not be the fewest. If the count looks high, try `--effort 10`.

## Friends and the mix
Each class has a range for each row of the balance table: its share, rounded either way, and one
child more or less. A share of 5 allows 4 to 6, and one of 7.75 allows 6 to 9. Within the limits and
requests, the fewest moves come first, then near-even sizes, then getting the counts into range, then
friends, and last, evening out counts that are already in range. So a range can cost a child their
friend, and the report names them. If requests force a count out of range, there are still lists.

More than five different reading levels are cut into five bands of neighboring levels, as near to
equal in size as the levels allow, and each band is a row. **Levels within a band aren't evened out,**
so under `Reading 1 to 2`, one class may get all the children at level 1.

## The file
Save a spreadsheet as CSV in UTF-8, with a row for each child. Only `name` is required.

| Heading | What goes under it |
|-|-|
| name | A name that no other child has |
| reading | A number, a letter from A to Z, or low, middle or high. Use one scale for everyone |
| support | Any needs, in your own words, such as `IEP; ELL`. `no`, `N`, `0` and `FALSE` mean none |
| friends | The children whom this child chose, such as `Ava; Ben` |
| together | Children who must be in this child's class |
| apart | Children who must not be. It's enough to write a pair on one of their rows |
| place in | Classes, such as `Ms Ito; Class 3`. The child must be in one of them |
| keep out of | Classes that the child must not be in |
| notes | Anything. It's ignored |
| one that `--spread` names | One value to spread over the classes, such as a gender or this year's class |

An unknown class, or a name that isn't in the name column, stops the run with its row's number. So
does a heading that's there twice, or a second row of headings, so take those out when you paste
sheets together. So do ditto marks (`"`), so write out what they stand for. Under notes, they only
do if CSV would read them as one long cell that hides the rows between them.

Two stray quotes can hide rows in that way too. So a cell of several lines stops the run if, with its
quotes taken as plain text, the lines where it starts and ends would each have at least as many cells
as the headings. That can refuse a real note with commas in it, so put such a note on one line. **It
can miss stray quotes if one of their rows also has too few cells,** and then a child is lost. If you
edit the file as text, check the total in the balance table.

## Gender and other columns
    tmp/classlists grade.csv 24 24 --spread Gender --spread "This year"

A column is only spread if you name it. Any other unknown heading stops the run, even over a blank
column, since it could be a misspelled `apart`. So does naming a known heading, or a column that isn't
there. A named column is spread whatever it holds, so don't name one that has requests in it.

Each value in such a column gets a row of the balance table, as in `Gender: F`, and blank cells get
`Gender not given`. A whole cell is one value, even `no` or `0`, and a column may have up to 20
different ones. The values aren't shown in the class lists, and aren't saved.

These rows have ranges like any other, so **each column can cost friends.** Delete those that you
don't need spread. In a trial with 100 children who chose within their own gender and class,
spreading both left nobody without a friend when they had three choices each. With one choice each,
it left 13 where there had been 5. In a grade of 500 with three choices each, it left 28.

## What's proved, and what isn't
The proofs cover runs that finish. They don't rule out a crash, or say how long a run takes.

**Checked on every run,** by a check that's proved to accept exactly the placements that keep these
rules. No lists can be printed without passing it.
- Every child is in exactly one class.
- No class is over its limit.
- Children who must be apart share no class, and children who must be together share one.
- No child is in a class that their requests rule out.
- When lists have been found that move nobody, the ones that are printed move nobody either.

**Proved:**
- **The printed lists show that placement.** Each class has a heading with its name and size, and
  then one row for each of its children, which begins with their name, and no other rows. The proof
  runs from the grade that was read to the bytes that are printed.
- **The children without a friend are named, and nobody else is named as one.** Each has one line
  under that heading, with their name and class, and the heading's two counts are right.
- **Somebody is only moved if no lists that move nobody keep the limits and requests.**
- **Every child who is moved is named, and nobody else is named as one,** with their old class and
  their new. The same goes for the newly placed and those no longer in the grade, and the counts.
- **"No lists are possible" is true.** If a run exits with 1 after saying so, no placement keeps the
  limits and requests, whatever the size of the grade. That covers all of the search's shortcuts,
  and the earlier lists play no part in it, or in a conflict.
- **A conflict is real.** The requests that are printed are among those that were read, and can't
  all be met within the limits. If the report says that dropping any one of them ends the conflict,
  it does. For that, a placement without each one is found and checked on the run.
- **When classes are said to be short of seats, both numbers are true.** The seats are their limits
  added up. The children are the whole grade, or else just those whose own class requests allow some
  of those classes and no other. That every shortage is found, and that it's the fewest classes short
  of the most seats, is only tested, against every set of up to five classes.
- **Every child is counted in exactly one row of a column such as gender,** the row for their value
  or for blanks. A column that's all blank has no rows. Spreading those rows over the classes, and
  printing their counts, are only tested.
- **Nothing is written but the saved lists.** A save is only begun once there are lists, and its file
  is missing or was judged to hold earlier lists. That judging is only tested, and so is the check
  that it isn't the grade's own file.
- **A range allows just the counts that are less than two children from the share.** Working out the
  shares, and keeping to the ranges, are only tested.
- **The limits are the ones that were typed.** There's a class for each CLASS on the command line,
  in order, and its limit is the number that it ends in.

**Proved about reading a file that's accepted.** These proofs start once the text has been split into
rows and cells, with the blank rows skipped. They rely on code that's only tested, which splits a
cell into names, and decides what looks the same and what looks blank.
- **Each row below the grade's headings is one child,** with a name of their own. There are no others.
- **No request under a known heading is dropped, and none is made up.** Each name under friends,
  together or apart is read as that choice or request. So is each class under place in or keep out
  of.
- **Every other heading was named by `--spread`,** and just the columns that it named are spread.
- **No child's name is one of the nine known headings.** A second row of headings can still be taken
  for a child, as `Student,Gender` is.
- **Every cell that isn't blank has a heading.** In a column such as gender, it's read as that
  child's value.
- **Earlier lists are read as they stand.** Each child has the class on their row, or none if it's
  blank or they have no row. The other rows are those no longer in the grade.

**Only tested:**
- Choosing the file's separator, splitting it into rows, cells and names, and noticing stray quotes.
  A sample file is tried with each character left out, with stray ones put in, and with two quotes at
  every two places.
- That a sound file is accepted, that ditto marks are noticed, and that names which look the same
  match. That a second row of headings is reported as one, by the rules in NOTES.md. Reading the
  classes' names, the reading levels and the support needs.
- The reading bands. They're compared with every way of cutting up to 12 levels.
- That values which look the same share a row, the order of those rows, and the limit of 20.
- The rest of the report: the balance table, the limits that it shows, what follows the name and
  class on a child's line, the order of a conflict, and the classes' names in a conflict or a
  shortage of seats. That no name holds a line break.
- What's in the saved file, and that it reads back, whatever the names. That a kill, a power loss or
  a failing disk leaves the old lists or the new. Which slips in earlier lists are refused.
- That the fewest are moved when somebody has to be. This is compared with trying every placement
  on grades of up to 10 children, and with known answers on grades of up to 2,000.
- That lists are found when there are any. This is compared with plain, slow methods on grades of up
  to 14 children. On a very hard grade the search gives up, and says so. A conflict isn't always the
  smallest one.
- How long a conflict takes. slow/large_conflicts.py times nine kinds in grades of 100 and 2,000. In
  trials, a grade of 100 where every child had a class request and about ten separations could take a
  little over 3 seconds.
- How good the lists are. A small grade has every placement tried, and gets the best lists there
  are: that's up to 19 children in two classes, 12 in three or 9 in four. When nobody need move,
  only the newly placed count.
- A larger grade depends on the trades, so the ranking is an aim there, and not a promise. A count
  may be out of range, a child without a friend, or the mix uneven, where a longer search would have
  done better. The report doesn't mark a count that's out of range. In trials, counts were in range
  unless many children had to be together, or dozens of columns were spread. But where ranges and
  friends pull against each other, a grade of 100 often had a child or two more without a friend
  than the best lists found, and one of 500 up to ten more. A higher `--effort` or another `--seed`
  can help.
- Two things hold at any size, unless somebody has to be moved. Sizes are never further from
  near-even than they'd be with no reading levels, needs or other columns. And for sizes, ranges and
  friends, the lists never rank below those from a round of trades that gives no weight to evening
  out the mix.
