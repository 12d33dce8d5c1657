# Reviews

## 2027-01-08, at 4341989
One bug. "The ring" is `WIRING LISTED` and `LIMIT 1`, with ada, bo, cy and di added in that order,
and then `WIRE ada bo`, `WIRE bo cy`, `WIRE cy di` and `WIRE di ada`.

### Bug: an unanswered SWAP can take effect after README.md's check has shown that it didn't
README.md says that after a `SWAP` with no reply, you send `LIMIT`, wait for its `OK`, and look at
`WIRES`, which "shows whether it happened once a later change has got `OK`".

**Input.** On the ring, ada and bo trade sockets.
1. The owner sends `SWAP ada bo`, but the network holds it up, so there's no reply. To play that,
   send `SWAP ada` and keep back the rest of the line.
2. 20 seconds later, on a new connection, `LIMIT 1` gets `OK`, and `WIRES` still has `ada tests bo`.
3. So the owner resends `SWAP ada bo`. It gets `OK`, and `WIRES` has `ada tests cy`.
4. The rest of the first line arrives, within the 30 seconds that a request is allowed.

It needs no slow network if the swap is waiting behind a question. Add 28 boards to the ring and
set `LIMIT 5`. Send `SUGGEST WIRE` and `SWAP ada bo` together, close that connection 20 ms later,
and do steps 2 (with `LIMIT 5`) and 3 at once. That went wrong in 10 runs of 10.

**The right answer.** `WIRES` goes on showing `ada tests cy`. The boards traded once, and the owner
resent the command only after the check that README.md gives for it.

**What it did.** Both swaps ran, and the wires went back to `ada tests bo`, with no warning on the
owner's new connection. Boards were then sent to test others that they couldn't reach. cy passed
di, di got `TEST 2 ada` and failed it, and `STATUS` said `condemned ada`, with every board healthy.

### For the owner to decide
I saw each of these, and count none as a bug.
- **A test in hand can be refused after a swap,** though the ticket says that it's reported as
  usual. On the ring, ada gets `TEST 1 bo`, and after `SWAP ada bo`, its `REPORT 1 FAIL` gets
  `ERR stale`. A result from before the move is then lost. It's the open question in NOTES.md.
- **The server can't pause the testing for a move.** On the ring with `WIRE bo ada`, di passes ada,
  and ada gets `TEST 2 bo`. If ada finds bo's socket empty, its `FAIL` counts after `SWAP ada bo`,
  and a healthy bo is condemned. README.md warns of this. Do you want a command that pauses?
- **A data file that's cut short after a kill can open as an older bench,** with only a line in the
  log. With the last 100 bytes of records gone from state.1, a confirmed `RETEST` was undone, and a
  verdict came back. After a clean stop, the same cut is refused with code 4. No kill did this alone.
- **If the data folder is moved and replaced by a copy while the server runs,** a `SWAP` just
  afterwards can get `OK` and be saved only in the moved folder. Three seconds later, a change got
  `ERR down`. Stop the server before you restore a copy.
- **`OWNER_TOKENS={}` still starts a server** that no owner can sign in to.

### What else I tried, and found right
- 100 random sessions of 600 steps, with every command and with kills, against a model of my own
  that tries every set of boards. They had up to nine boards, with names such as `tests` and `0`.
- 100 kills or shutdowns during a stream of swaps. None was half done, or lost once confirmed.
- 32 boards with the longest names, at limit 5. A round with five liars took 11 seconds and left one
  explanation. 128 `NEXT`s at once took under a second, and 40 `SUGGEST`s under two.
- Malformed commands, lines of 256 and 257 bytes, huge numbers, odd keys and tokens, and clients
  that close their end early.
- Strangers, a board that sends `SWAP`, 255 callers that never sign in, a fifth connection after a
  swap, and a board that leaks 600 busy connections.
- A write that fails, a data file that's damaged, removed or replaced while in use, a folder reached
  through a link, and a second server on the same folder.

### What's called proved
In a scratch copy, `stet prove` still passed with these three slips together. The committed code
has none of them, and I didn't run the tests on them.
- `talk.serve` gives `places.hold` the seat `seat / 2`, so two boards share four places.
- `state.change` applies each command twice, so every `SWAP` undoes itself.
- `state.query` refuses every question as `busy` once there's a board.

It did catch an owner's command that was run for a caller who hadn't signed in.

README.md's promise for `TOLERANCE` left out that no more boards than the limit may be broken. On
the ring, which tolerates 1, let ada and bo be broken and pass their neighbors. After all four tests,
the only explanation is ada, and bo is cleared.
