# Next Year's Class Lists

`classlists` divides a school grade into balanced classes. It keeps the pairs who must be together
or apart, tries to give each child a friend they chose, and evens out reading levels and support
needs. It prints the lists, a balance table and the children who were left without a friend.

## Running it

    stet build -o tmp/classlists
    tmp/classlists examples/grade.csv "Ms Ito=18" "Mr Ray=18" "Ms Diaz=16"

After the file comes each class's limit, with a name if you like. If the requests are impossible,
it prints a few that conflict:

    $ tmp/classlists examples/grade.csv 25 25
    No lists are possible. With 2 classes of at most 25, 25, these requests conflict:
      Ben and Jack must be apart
      Ben and Omar must be apart
      Jack and Omar must be apart
    Dropping any one of them ends this conflict, though there may be others.

The same input gives the same lists. `--seed 2` gives others to compare, and `--effort 10` works ten
times as long. A grade of 100 takes about 3 seconds, and one of 2,000 about a minute.

It exits with 0 for lists, 1 if none are possible, 2 for a mistake in the input, 3 if it gave up
before finding either lists or a conflict, and 4 if the report couldn't be written.

## The file
Save a spreadsheet as CSV in UTF-8, with a row for each child. Only `name` is required.

| Heading | What goes under it |
|-|-|
| name | A name that no other child has |
| reading | A number, a letter from A to Z, or low, middle or high. Use one scale for everyone |
| support | Any needs, in your own words, such as `IEP; ELL` |
| friends | The children whom this child chose, such as `Ava; Ben` |
| together | Children who must be in this child's class |
| apart | Children who must not be. It's enough to write a pair on one of their rows |
| notes | Anything. It's ignored |

Any other heading, or a name that isn't in the name column, stops the run with its row's number.

## What's proved, and what isn't
**Checked on every run,** by a check that's proved to accept exactly the placements that keep these
rules. No lists can be made without passing it.
- Every child is on exactly one class's list.
- No class is over its limit.
- Children who must be apart share no list, and children who must be together share one.

**Proved:** the report has a line, beginning with the child's name, for every child who chose
friends and has none of them in their class.

**Only tested:**
- Reading the file and the limits, laying out the lists and the balance table, and printing them.
- That lists are found when there are any, and that the requests shown as a conflict are impossible
  and each needed. These are compared with trying every placement of small grades. A conflict isn't
  always the smallest one.
- How good the lists are. The small grades in the tests get the best there are, but in a real one,
  a child may be left without a friend whom a longer search would have found.
