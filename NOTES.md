# Notes

## Open questions about the spec
- **May a board break while it's being diagnosed, or be broken only some of the time?** The spec
  says that healthy boards tell the truth, so we take a board to be healthy or faulty for as long as
  it's on the bench, and a healthy tester to notice every fault. If a board breaks after it has
  passed a test, its old verdicts can frame a healthy one. Replacing it puts that right.
- **Does "may say anything" include posing as another board, or as the owner?** We assume so. Each
  board signs in with a key of its own, and the owner with a token.
- **Who sets the fault limit?** The owner does, at any time. It starts at 3.

## Rules that must always hold
An *explanation* is a set of boards, no larger than the fault limit, such that every board outside
it has told the truth.

1. A board is condemned exactly when it's faulty in every explanation, and cleared exactly when it's
   healthy in all of them.
2. While no more boards are broken than the limit, no healthy board is condemned and no broken one
   is cleared, whatever the broken ones report.
3. When no explanation fits, the server says so, and clears and condemns nobody.
4. Replacing a board discards every verdict by or about it, and no other. A test that was handed out
   before the replacement never counts for or against the new board.
5. A board speaks only for itself. It can't report another board's test, take back a verdict, or
   change the bench.
6. A test that the server picks is new and could rule out an explanation, and it picks one whenever
   there is one.
7. Whatever the server has confirmed survives a crash or a power cut.
