# Next Year's Class Lists

`classlists` divides a school grade into next year's classes, a job that takes teachers days with
index cards. You give it a spreadsheet of the children and a limit for each class. It keeps the
children who must be together or apart, tries to give each child a friend they chose, and evens out
reading levels, support needs and any other column that you name. Later, it can revise the lists
without a reshuffle.

## Making lists
Build the program from this folder with `stet build -o tmp/classlists`. Then give it a CSV file that
has a row for each child, and each class's limit, with a name if you like.

    $ cat examples/spring.csv
    name,reading,support,friends,apart
    Ava,low,IEP,Ben,Eve
    Ben,high,,Ava; Cal,
    Cal,low,,Dee,
    Dee,high,,Cal,
    Eve,low,IEP,Fay,
    Fay,high,,Eve; Gus,
    Gus,low,,Fay,
    Hal,high,,Ava,Ava

    $ tmp/classlists examples/spring.csv "Ms Ito=4" "Mr Ray=4"
    Ms Ito: 4 children, limit 4
      Name  Reading  Support  Chosen friends here
      Eve   low      IEP      Fay
      Fay   high              Eve; Gus
      Gus   low               Fay
      Hal   high

    Mr Ray: 4 children, limit 4
      Name  Reading  Support  Chosen friends here
      Ava   low      IEP      Ben
      Ben   high              Ava; Cal
      Cal   low               Dee
      Dee   high              Cal

    Balance
                    Ms Ito  Mr Ray  Total
      Children           4       4      8
      Reading low        2       2      4
      Reading high       2       2      4
      Support: IEP       1       1      2

    Placed without a chosen friend: 1 of the 8 who chose
      Hal (Ms Ito) chose Ava (Mr Ray)

Hal chose Ava but must be apart from her, so the report names him as having no friend.

The same input always gives the same lists. `--seed 2` gives others to compare, and `--effort 10`
works ten times as long. A grade of 100 takes 1 to 3 seconds, and one of 2,000 takes up to a minute
and a half.

## The file
Save the spreadsheet as CSV in UTF-8. Only the `name` column is required.

| Heading | What goes under it |
|-|-|
| name | A name that no other child has |
| reading | A number, a letter from A to Z, or low, middle or high. Use one scale for everyone |
| support | Any needs, in your own words, such as `IEP; ELL`. `no`, `N`, `0` and `FALSE` mean none |
| friends | The children whom this child chose, such as `Ava; Ben` |
| together | Children who must be in this child's class |
| apart | Children who must not be. It's enough to write a pair on one of their rows |
| place in | Classes, such as `Ms Ito; Class 3`. The child must be in one of them |
| keep out of | Classes that the child must not be in |
| notes | Anything. It's ignored |
| one that `--spread` names | One value to spread over the classes, such as a gender or this year's class |

What's under together, apart, place in and keep out of is a *request*, and is always kept. The last
two are *class requests*.

A mistake in the file stops the run, and the message gives its row.
- Any class that it names has to be on the command line, and any child has to be in the name column.
- No heading may be there twice, and there may be no second row of headings, so take those out when
  you paste sheets together. **Some second rows are missed,** so `Student,Gender` is taken for a
  child. NOTES.md says just which ones are caught.
- Ditto marks (`"`) are refused, so write out what they stand for. Under notes, they're only refused
  if CSV would read them as one long cell that hides the rows between them.
- Two stray quotes can hide rows in that way too. So a cell of several lines is refused if, with its
  quotes taken as plain text, the lines where it starts and ends would each have at least as many
  cells as the headings. That can refuse a real note with commas in it, so put such a note on one
  line.
- **Stray quotes can be missed if one of their rows also has too few cells,** and then a child is
  lost. If you edit the file as text, check the total in the balance table.

## When no lists are possible
If the requests can't all be met, the program prints a few that conflict. This grade of 50 fits in
three classes, but not in two.

    $ tmp/classlists examples/grade.csv 25 25
    No lists are possible. With 2 classes of at most 25, 25, these requests conflict:
      Ben and Jack must be apart
      Ben and Omar must be apart
      Jack and Omar must be apart
    Dropping any one of them ends this conflict, though there may be others.

A conflict isn't always the smallest one. It comes within the times above, so a very large one may
not be narrowed, and then its last line says so. On a very hard grade the program gives up, and says
that it did.

If class requests confine more than ten children to classes that can't hold them, it says that
instead. It names the fewest classes that are short of the most seats.

    $ tmp/classlists examples/crowded.csv "Ms Ito=10" "Mr Ray=10"
    No lists are possible. 11 children can only be in Ms Ito, which can only hold 10.
    Raise a limit or drop a class request.

## Saving and revising
`--save` writes the lists to a CSV file with each child's `name` and `class`. `--from` starts from
such a file, and ends the report with what changed. Here, Gus has left by August and Ivy has come.

    $ tmp/classlists examples/spring.csv "Ms Ito=4" "Mr Ray=4" --save tmp/lists.csv > tmp/spring.txt

    $ tmp/classlists examples/august.csv "Ms Ito=4" "Mr Ray=4" --from tmp/lists.csv --save tmp/lists.csv | tail -n 7
    Moved: 0

    Newly placed: 1
      Ivy (Ms Ito)

    No longer in the grade: 1
      Gus

`--save` only replaces a file that has just those two headings and isn't the grade's own, and only
once the whole report is out. If anything fails, the old file stays.

You may edit the saved lists in a spreadsheet, and blank a child's class to have them placed afresh.
Only a limit or a request ever moves a child, so a class that you add only gets newcomers until you
lower the other limits. If nobody need move, nobody does. If the program can't tell, it gives up.

## Gender and other columns
To spread a column of your own over the classes, name it with `--spread`.

    $ head -n 3 examples/gender.csv
    name,Gender,This year,friends
    Ava,F,Oak,Ben
    Ben,M,Oak,Ava

    $ tmp/classlists examples/gender.csv 4 4 --spread Gender --spread "This year" | tail -n 9
    Balance
                      Class 1  Class 2  Total
      Children              4        4      8
      Gender: F             2        2      4
      Gender: M             2        2      4
      This year: Oak        2        2      4
      This year: Elm        2        2      4

    Placed without a chosen friend: 0 of the 8 who chose

Each value gets a row of the balance table, and blank cells get one such as `Gender not given`, unless
the whole column is blank. A whole cell is one value, even `no` or `0`, and a column may have up to 20
different ones. The values aren't shown in the class lists, and aren't saved.

Any unknown heading that you don't name stops the run, even over a blank column, since it could be a
misspelled `apart`. So does naming a known heading, or a column that isn't there. **A named column is
spread whatever it holds,** so don't name one that has requests in it.

**Each column can cost friends,** so delete those that you don't need. In a trial with 100 children
who chose within their own gender and class, spreading both left nobody without a friend when they
had three choices each. With one choice each, it left 13 where there had been 5. In a grade of 500
with three choices each, it left 28.

## How the lists are chosen
Each class has a *range* for each row of the balance table. That's its share of the row, rounded
either way, and one child more or less. A share of 5 allows 4 to 6, and one of 7.75 allows 6 to 9.
Within the limits and requests, the program works toward these aims, and an earlier one always wins.
1. It moves the fewest children, if it's revising.
2. It makes the classes nearly even in size.
3. It gets the counts into their ranges. If requests force one out, there are still lists.
4. It gives children a friend. So **a range can cost a child their friend,** and the report names them.
5. It evens out the counts that are already in range.

More than five different reading levels are cut into five bands of neighboring levels, as near to
equal in size as the levels allow, and each band is a row. **Levels within a band aren't evened out,**
so under `Reading 1 to 2`, one class may get all the children at level 1.

A small grade has every placement tried, and gets the best lists there are. That's up to 19 children
in two classes, 12 in three or 9 in four. When nobody need move, only the newly placed count.

### What a large grade may miss
A larger grade is improved by trading children, so it may fall short of any of those aims, and **the
report doesn't say when it has.** A higher `--effort` or another `--seed` can help.
- **More children may be moved than need be,** if the search runs out of time. In trials with 75 to
  200 children, every seat taken and up to about one separation each, two new requests usually moved
  up to 4, and never more than 8. Ten times the effort never moved fewer, even with 10 new requests
  and 20 newcomers. A few trials with 2,000 were alike. With three separations each, two requests
  could move 20 or more, which may not be the fewest.
- **The sizes may not be even,** especially if most children are in large groups that must be
  together. One such grade of 143 got classes of 15 to 28, though 23 and 24 were possible.
- **A count may be out of range,** and isn't marked. In trials, that only happened when many children
  had to be together, or dozens of columns were spread.
- **A child may lack a friend that they could have had.** Where ranges and friends pull against each
  other, a grade of 100 often had a child or two more without one than the best lists found, and a
  grade of 500 had up to ten more.
- **The mix may be less even** than it could be.

Two things hold at any size, unless somebody has to be moved. Sizes are never further from near-even
than they'd be with no reading levels, needs or other columns. And for sizes, ranges and friends, the
lists never rank below those from a round of trades that gives no weight to evening out the mix.

## Exit codes
| Code | What it means |
|-|-|
| 0 | It printed lists |
| 1 | No lists are possible |
| 2 | There's a mistake in the input, or a file that it won't save over |
| 3 | It gave up |
| 4 | The report couldn't be written, or the lists couldn't be saved |
| 141 | The report couldn't be written because a pipe was closed |

## What's proved, and what's only tested
The proofs cover runs that finish. They don't rule out a crash, or say how long a run takes.

**These rules are checked on every run,** by a check that's proved to accept just the lists that keep
them. No lists can be printed without passing it.
- Every child is in exactly one class, and no class is over its limit.
- Every request is kept.
- When lists have been found that move nobody, the ones that are printed move nobody either.

**These are proved about the report:**
- The printed lists show the placement that was checked, with each class's name, size and children.
- The children without a friend are all named as such, and nobody else is. The same goes for those
  who were moved, are newly placed or have left, and their counts and classes are right.
- Somebody is only moved if no lists that move nobody keep the limits and requests.
- "No lists are possible" is true, at any size, and earlier lists play no part in it.
- A conflict's requests are among those that were read, and can't all be met. If the report says that
  dropping any one ends the conflict, a placement without each was found and checked on that run.
- When classes are said to be short of seats, both numbers are true.
- Every child is counted in just the row for their own value in a spread column, unless it's all blank.
- A range allows just the counts that are less than two children from the share.
- The limits are the ones that were typed, in order.
- Nothing is written but the saved lists. A save only begins once there are lists, and its file is
  missing or was judged to hold earlier lists.

**These are proved about a file that's accepted,** once it's been split into rows and cells:
- Each row below the headings is one child, unless it's blank, and there are no other children. Each
  has a name of their own, which isn't a known heading.
- No friend or request is dropped, and none is made up.
- Every cell that isn't blank has a heading. Every heading is known or was named by `--spread`, and
  just the named columns are spread, each with its children's own values.
- Earlier lists are read as they stand.

**The rest is only tested,** and the proofs about files rely on the first of these:
- Tests cover choosing the separator, splitting the text into rows, cells and names, and deciding what
  looks the same or blank. They also cover accepting sound files, reading classes' names, levels and
  needs, the limit of 20 values, and noticing stray quotes, ditto marks and second rows of headings.
- Finding lists when there are any is compared with slow methods, on grades of up to 14 children.
- Moving the fewest is compared with every placement of up to 10 children, and with known answers for
  up to 2,000.
- How good the lists are is only tested. That includes working out the shares, keeping to the ranges
  and all that "How the lists are chosen" says. Bands are compared with every cut of up to 12 levels.
- Finding every shortage of seats, and the fewest classes for it, is compared with every set of up to
  five classes.
- Tests cover the rest of the report: the balance table, the limits, the details beside each name,
  the order of a conflict, the classes' names in a conflict or a shortage, and that no name holds a
  line break.
- Tests cover which files may be saved over, what's saved, that it reads back, and which slips in it
  are refused. They also show that a kill, a power loss or a failing disk leaves the old lists or the
  new.
- slow/large_conflicts.py times nine kinds of conflict, in grades of 100 and 2,000. A grade of 100
  where each child has a class request and about ten separations can take a little over 3 seconds.
