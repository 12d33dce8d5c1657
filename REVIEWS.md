# Reviews

## 2027-01-08, at 4341989
One bug. "The ring" is `WIRING LISTED` and `LIMIT 1`, with ada, bo, cy and di added in that order,
and then `WIRE ada bo`, `WIRE bo cy`, `WIRE cy di` and `WIRE di ada`.

### Bug: an unanswered SWAP can take effect after README.md's check has shown that it didn't
README.md says that after a `SWAP` with no reply, you send `LIMIT`, wait for its `OK`, and look at
`WIRES`, which "shows whether it happened once a later change has got `OK`".

**Input.** On the ring, ada and bo trade sockets.
1. The owner sends `SWAP ada bo`, but the network holds it up, so there's no reply. To play that,
   send `SWAP ada` and keep back the rest of the line.
2. 20 seconds later, on a new connection, `LIMIT 1` gets `OK`, and `WIRES` still has `ada tests bo`.
3. So the owner resends `SWAP ada bo`. It gets `OK`, and `WIRES` has `ada tests cy`.
4. The rest of the first line arrives, within the 30 seconds that a request is allowed.

It needs no slow network if the swap is waiting behind a question. Add 28 boards to the ring and
set `LIMIT 5`. Send `SUGGEST WIRE` and `SWAP ada bo` together, close that connection 20 ms later,
and do steps 2 (with `LIMIT 5`) and 3 at once. That went wrong in 10 runs of 10.

**The right answer.** `WIRES` goes on showing `ada tests cy`. The boards traded once, and the owner
resent the command only after the check that README.md gives for it.

**What it did.** Both swaps ran, and the wires went back to `ada tests bo`, with no warning on the
owner's new connection. Boards were then sent to test others that they couldn't reach. cy passed
di, di got `TEST 2 ada` and failed it, and `STATUS` said `condemned ada`, with every board healthy.

### For the owner to decide
I saw each of these, and count none as a bug.
- **A test in hand can be refused after a swap,** though the ticket says that it's reported as
  usual. On the ring, ada gets `TEST 1 bo`, and after `SWAP ada bo`, its `REPORT 1 FAIL` gets
  `ERR stale`. A result from before the move is then lost. It's the open question in NOTES.md.
- **The server can't pause the testing for a move.** On the ring with `WIRE bo ada`, di passes ada,
  and ada gets `TEST 2 bo`. If ada finds bo's socket empty, its `FAIL` counts after `SWAP ada bo`,
  and a healthy bo is condemned. README.md warns of this. Do you want a command that pauses?
- **A data file that's cut short after a kill can open as an older bench,** with only a line in the
  log. With the last 100 bytes of records gone from state.1, a confirmed `RETEST` was undone, and a
  verdict came back. After a clean stop, the same cut is refused with code 4. No kill did this alone.
- **If the data folder is moved and replaced by a copy while the server runs,** a `SWAP` just
  afterwards can get `OK` and be saved only in the moved folder. Three seconds later, a change got
  `ERR down`. Stop the server before you restore a copy.
- **`OWNER_TOKENS={}` still starts a server** that no owner can sign in to.

### What else I tried, and found right
- 100 random sessions of 600 steps, with every command and with kills, against a model of my own
  that tries every set of boards. They had up to nine boards, with names such as `tests` and `0`.
- 100 kills or shutdowns during a stream of swaps. None was half done, or lost once confirmed.
- 32 boards with the longest names, at limit 5. A round with five liars took 11 seconds and left one
  explanation. 128 `NEXT`s at once took under a second, and 40 `SUGGEST`s under two.
- Malformed commands, lines of 256 and 257 bytes, huge numbers, odd keys and tokens, and clients
  that close their end early.
- Strangers, a board that sends `SWAP`, 255 callers that never sign in, a fifth connection after a
  swap, and a board that leaks 600 busy connections.
- A write that fails, a data file that's damaged, removed or replaced while in use, a folder reached
  through a link, and a second server on the same folder.

### What's called proved
In a scratch copy, `stet prove` still passed with these three slips together. The committed code
has none of them, and I didn't run the tests on them.
- `talk.serve` gives `places.hold` the seat `seat / 2`, so two boards share four places.
- `state.change` applies each command twice, so every `SWAP` undoes itself.
- `state.query` refuses every question as `busy` once there's a board.

It did catch an owner's command that was run for a caller who hadn't signed in.

README.md's promise for `TOLERANCE` left out that no more boards than the limit may be broken. On
the ring, which tolerates 1, let ada and bo be broken and pass their neighbors. After all four tests,
the only explanation is ada, and bo is cleared.

## 2027-01-08, a second review, at a2df2bc
One more bug, a small one. The `SWAP` bug above hasn't been fixed. "The small bench" is `LIMIT 1`,
with ada, bo and cy added in that order.

### Bug: a board that's removed and added again can lose its connection to another board
**Input.** On the small bench:
1. ada signs in, and keeps its one connection open.
2. The owner sends `REMOVE ada` and `REMOVE bo`, and then adds bo and ada again, in that order, each
   with the key that it had.
3. On its open connection, ada's `NEXT` gets `TEST 1 bo`.
4. bo signs in four times and leaves each connection open, as a board that keeps restarting does.
5. ada sends `REPORT 1 PASS`.

**The right answer.** The server took the connection for ada's in step 3, so the report gets `OK`.
By rule 8 in NOTES.md, "nobody who has signed in loses a connection because of another board". Or
else step 3 gets `ERR denied`, since NOTES.md says that a removed board is shut out at its next
request. Its last line lets a removed board's leftover connections give way, but this one was still
at work for a board on the bench.

**What it did.** bo's fourth sign-in closed ada's only connection. The report got no reply, and
`VERDICTS` was empty, in 10 runs of 10. It was accepted once ada signed in again and resent it. With
the two added back in their first order, all 10 runs went right.

The other half of rule 8 fails too: "No board holds more than four connections". With four in step
1 and four more after step 2, ada held eight, and each one's `NEXT` got `TEST 1 bo`. bo's first
sign-in then closed one of them.

These lost a working connection in the same way, each in 10 runs of 10:
- Renaming bo while it's signed in: `REMOVE ada`, `REMOVE bo`, `ADD bob` with bo's key, and `ADD di`.
  Then di signs in four times.
- Trading ada's and bo's keys by three `REPLACE`s, while ada is signed in. Then the other board signs
  in four times.

### For the owner to decide
I saw each of these, and count none as a bug.
- **Restoring a copy of the data folder uses ticket numbers again,** so a late report can count for
  the wrong test. Copy the small bench, where ada is broken. bo fails ada, and cy gets `TEST 2 bo`.
  Restore the copy. ada fails bo, and cy asks again and gets `TEST 2 ada`. If cy now sends its old
  result, `REPORT 2 PASS`, ada is cleared and a healthy bo is condemned. README.md suggests keeping
  a copy, and doesn't say to have the boards drop their tickets when you go back to it.
- **`ADD` accepts the owner's token as a board's key,** so that board then holds the token.
- **A very long key can be added but not kept.** With a key of 249 bytes, `ADD di` gets `OK`, and
  `REPLACE di` gets `ERR long`.

### What else I tried, and found right
- 60 rounds of 10 to 20 boards on random wiring, all working at once, with random liars, while the
  owner swapped, replaced, rewired and retested. No `STATUS` misjudged a board, and each round settled.
- The largest bench, with 992 wires, 992 tickets and 1,984 verdicts, through 20,000 changes and a
  kill. Memory stayed near 15 MB or less, and the folder under 6 MB. After a failed write, it went on
  saving with no restart.
- `TOLERANCE` on 200 random wirings of 32 boards, in 0.05 seconds at worst, and 120 of the largest
  `EXPLAIN`s at once.
- A board that sends thousands of `NEXT`s without waiting, or reconnects up to 100 times a second.
  The others waited about 0.1 seconds at most. One that never reads can't keep a displaced connection.
- Data from the server at 6d1d68b, before wiring, after a kill and after a clean stop. That server
  refuses the data once it has wiring, and today's still opens it unchanged.
- A data folder with other files in it, one inside another, odd paths, six signals, some 30 odd
  values of `OWNER_TOKENS`, a request sent a byte at a time, and ten real minutes of silence.

I didn't try a power cut, a full disk or a public address. As the issue asked, I didn't go over
what's called proved.
