# Notes

## Open questions
- **Is a friend a promise or a wish?** The spec has children who are placed without one, so it's a
  wish. Only together and apart requests and the limits can make a grade impossible.
- **Does "without one of their chosen friends" mean with none of them?** It's read that way: one
  chosen friend in the class is enough, and the choice needn't be returned.
- **Which comes first, friends or balance?** Friends come before the mix of reading levels and
  support needs. But they can only take a class one child past an even size, since otherwise one
  popular child could fill a class and leave another empty.

## Rules that must always hold
1. Every child is in exactly one class.
2. No class has more children than its limit.
3. Children who must be apart never share a class, however much that would help the balance.
4. Children who must be together always share a class.
5. Every child who has none of their chosen friends in their class is named in the report.
6. Requests are only called impossible if they are, and the ones that are shown really conflict.
7. No request is dropped because of a slip in the file, such as a misspelled name or heading.
