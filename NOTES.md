# Notes

## Open questions about the spec
None.

## Rules that must always hold
An *explanation* is a set of boards, no larger than the fault limit, such that every board outside
it has told the truth. A test is *possible* if the wiring is `ALL`, or its wire is listed.

1. A board is condemned exactly when it's faulty in every explanation, and cleared exactly when it's
   healthy in all of them.
2. While no more boards are broken than the limit, no healthy board is condemned and no broken one
   is cleared, whatever the broken ones report.
3. When no explanation fits, the server says so, and clears and condemns nobody.
4. Replacing a board discards every verdict by or about it, and no other. A test that was handed out
   before the replacement never counts for or against the new board.
5. A board speaks only for itself. It can't report another board's test, take back a verdict, or
   change the bench.
6. A test that the server picks is new and could rule out an explanation, and it picks one whenever
   there is one. `NEXT` and `SUGGEST` pick among the possible tests, and `SUGGEST WIRE` among the
   rest.
7. Whatever the server has confirmed survives a crash or a power cut.
8. However boards are removed, added or given new keys, no board works on more than four connections,
   and nobody who has signed in loses a working connection because of another board.
9. Nothing that was handed out or reported before a confirmed `RETEST` ever counts after it, even
   after a crash.
10. Only the owner can start a new round, and it changes no board, key or limit.
11. Every token that the server starts with can be used to sign in.
12. No board is ever given a test that isn't possible, and no report is accepted on a ticket whose
    test has been impossible at any time since it was handed out.
13. Only the owner changes the wiring, and changing it never changes a verdict or the diagnosis.
14. If the tolerance is at least the limit, no more boards than the limit are broken, and every
    healthy board has reported until it gets `WAIT`, then no board is uncertain. A `WAIT` holds only
    until the owner next changes the bench.
15. After a `SWAP`, each of the two boards has exactly the wires that the other had, with their names
    exchanged. Even a crash never leaves it half done.
16. The same `SWAP`, accepted twice, leaves the wiring as it was, and no `SWAP` changes the tolerance.
17. If the owner follows README.md's check after an unanswered `SWAP`, the wires trade exactly once,
    however late the first one arrives.
18. No key that `ADD` or `REPLACE` accepts is an owner's token, and `REPLACE` can keep any such key.

A restored copy of the data, or a file that was cut short, takes the bench back in time. The rules
about tickets then hold only if every board has dropped its own, as README.md says.

## Other rules
The owner has decided these:
- A board is healthy or faulty for a whole round: until it's replaced, or until `RETEST`.
- Boards have keys and the owner a token. The owner sets the limit, which starts at 3.
- Four connections for a board are enough.
- There's no limit for each address.
- The server doesn't start if a pair in `OWNER_TOKENS` has a second colon.
- A report on a test that a `SWAP` made impossible gets `ERR stale`.
- There's no command that pauses the testing.

The rest are ours:
- A healthy tester is taken to notice every fault.
- A board that reports both a pass and a failure for one test has both verdicts kept, so it's faulty
  in every explanation.
- A test that has a verdict isn't handed out again until one of its boards is replaced or removed,
  or until `RETEST`. No board tests itself, and a condemned board is given no tests.
- A ticket doesn't expire. A board may hold several, and a test that's handed out twice keeps its
  ticket. Several boards may be sent to test the same neighbor at once.
- Among equally good tests, the tester that's healthy in more explanations goes first, then the
  subject that has been tested least.
- While no explanation fits, boards are told to wait, but their reports are still recorded.
- Changing the limit keeps every verdict.
- `SUGGEST WIRE` names no test that has a verdict, even if its wire has since been cut.
- For a stale `SWAP`, a connection counts as opened when the server takes it up, not when it signs in.
- A request that's cut off isn't run. Nor is one that takes over 30 seconds to arrive, and its
  connection is closed.
- The server doesn't start if a token has a control character, or is given twice.
- No reply, log line or saved file has a board's key or the owner's token.
- A connection that's silent for ten minutes is closed. There's room for 256, and when they're all
  taken, a newcomer displaces one that hasn't signed in after five seconds, or sooner in a flood.
- Connections that are left open when a board is removed or its key changes count toward the four of
  the next board in its seat, and give way first. Their next request is denied, valid or not.
