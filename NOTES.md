# Notes

## Open questions about the spec
Should `OWNER_TOKENS={}` be refused? Today it starts a server that no owner can sign in to.

## Rules that must always hold
README.md defines the terms.

1. A board is condemned exactly when it's faulty in every explanation, and cleared exactly when it's
   healthy in all of them. When none fits, the server says so, and clears and condemns nobody.
2. While no more boards are broken than the limit, no healthy board is condemned and no broken one
   is cleared, whatever the broken ones report.
3. A test that the server picks is new and could rule out an explanation, and it picks one whenever
   there is one. `NEXT` and `SUGGEST` pick only among the possible tests, and `SUGGEST WIRE` among
   the rest.
4. If the tolerance is at least the limit, no more boards than the limit are broken, and every
   healthy board has reported until it gets `WAIT`, then no board is uncertain. A `WAIT` holds only
   until the owner next changes the bench.
5. A verdict or a ticket that's discarded never counts again, even after a crash. Replacing or
   removing a board discards those by or about it, and no others. `RETEST` discards them all. A
   ticket is also discarded as soon as its test is impossible.
6. A board speaks only for itself, and can't report another's test or take back a verdict. Only the
   owner changes the boards, the limit or the wiring, or starts a new round.
7. A new round changes no board, key or limit. A change to the wiring never changes a verdict or the
   diagnosis.
8. After a `SWAP`, each of the two boards has exactly the wires that the other had, with their names
   exchanged. So the same one, accepted twice, leaves the wiring as it was, and none changes the
   tolerance.
9. If the owner follows README.md's check after an unanswered `SWAP`, the wires trade exactly once,
   however late the first one arrives.
10. Whatever the server has confirmed survives a crash or a power cut, and neither leaves a `SWAP`
    half done.
11. However boards are removed, added or given new keys, no board works on more than four
    connections, and nobody who has signed in loses a working connection because of another board.
12. Every token that the server starts with can be used to sign in.
13. No key that `ADD` or `REPLACE` accepts is an owner's token, and `REPLACE` can keep any such key.

A restored copy of the data, or a file that was cut short, takes the bench back in time. The rules
about tickets then hold only if every board has dropped its own, as README.md says.

## Other rules
- A healthy tester is taken to notice every fault.
- If a board reports both a pass and a failure for one test, both verdicts are kept, so it's faulty
  in every explanation.
- No board tests itself. A test that has a verdict isn't handed out or suggested until that verdict
  is discarded. That goes for `SUGGEST WIRE` too, even if the test's wire has since been cut.
- A ticket doesn't expire. A board may hold several, and a test that's handed out twice keeps its
  ticket. Several boards may be sent to test the same neighbor at once.
- Among equally good tests, the tester that's healthy in more explanations goes first, then the
  subject that has been tested least.
- A condemned board is told to wait, and so is every board while no explanation fits, but their
  reports are still recorded.
- For a stale `SWAP`, a connection counts as opened when the server takes it up, not when it signs in.
- A request that's cut off isn't run. Nor is one that takes over 30 seconds to arrive, and its
  connection is closed.
- The server doesn't start if a token has a control character or is given twice, or if a pair in
  `OWNER_TOKENS` has a second colon.
- No reply, log line or saved file has a board's key or the owner's token.
- A connection that's silent for ten minutes is closed. There's room for 256, and when they're all
  taken, a newcomer displaces one that hasn't signed in after five seconds, or sooner in a flood.
- Connections that are left open when a board is removed or its key changes count toward the four of
  the next board in its seat, and give way first. Their next request is denied, valid or not.
