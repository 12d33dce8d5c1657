# Notes

## Open questions about the spec
- **May a board break while it's being diagnosed, or be broken only some of the time?** The spec
  says that healthy boards tell the truth, so we take a board to be healthy or faulty for as long as
  it's on the bench, and a healthy tester to notice every fault. If a board breaks after it has
  passed a test, it may stay cleared while a healthy one is condemned, with no warning. Replacing it
  puts that right, but no test is repeated, so the owner may not find out. The alternative is a
  command that discards every verdict and starts a new round.
- **Does "may say anything" include posing as another board, or as the owner?** We assume so. Each
  board signs in with a key of its own, and the owner with a token.
- **Who sets the fault limit?** The owner does, at any time. It starts at 3.
- **How many connections does a board need at once?** We assume that four are plenty.
- **Might a broken board open hundreds of connections a second, and keep sending on them all?** We
  assume not. A closed connection keeps its slot for up to a second while its client goes on sending,
  so such a flood would keep out anyone who wasn't connected already. A limit for each address might
  stop that, but would also limit boards that share a gateway.

## Rules that must always hold
An *explanation* is a set of boards, no larger than the fault limit, such that every board outside
it has told the truth.

1. A board is condemned exactly when it's faulty in every explanation, and cleared exactly when it's
   healthy in all of them.
2. While no more boards are broken than the limit, no healthy board is condemned and no broken one
   is cleared, whatever the broken ones report.
3. When no explanation fits, the server says so, and clears and condemns nobody.
4. Replacing a board discards every verdict by or about it, and no other. A test that was handed out
   before the replacement never counts for or against the new board.
5. A board speaks only for itself. It can't report another board's test, take back a verdict, or
   change the bench.
6. A test that the server picks is new and could rule out an explanation, and it picks one whenever
   there is one.
7. Whatever the server has confirmed survives a crash or a power cut.
8. No board holds more than four connections, and nobody who has signed in loses a connection because
   of another board.

## Other rules
- A board that reports both a pass and a failure for one test has both verdicts kept, so it's faulty
  in every explanation.
- A test that has a verdict isn't handed out again until one of its boards is replaced or removed.
  No board tests itself, and a condemned board is given no tests.
- A ticket doesn't expire. A board may hold several, and a test that's handed out twice keeps its
  ticket. Several boards may be sent to test the same neighbor at once.
- Among equally good tests, the tester that's healthy in more explanations goes first, then the
  subject that has been tested least.
- While no explanation fits, boards are told to wait, but their reports are still recorded.
- Changing the limit keeps every verdict.
- `REPLACE` may keep the key, as after a repair. If the key changes or the board is removed, the old
  board is shut out at its next request, valid or not, even on a connection that it had open.
- A request that's cut off isn't run. Nor is one that takes over 30 seconds to arrive, and its
  connection is closed.
- No reply, log line or saved file has a board's key or the owner's token.
- A connection that's silent for ten minutes is closed. There's room for 256, and when they're all
  taken, a newcomer displaces one that hasn't signed in after five seconds, or sooner in a flood.
- Connections that a removed or replaced board left open count toward the four of the next board in
  its seat, and give way first.
