# Workbench Fault Jury

This is a TCP server for a bench of homemade boards, some of which give wrong answers. The boards
ask it which neighbor to test, and report a pass or a failure. From those *verdicts* it works out
which boards are faulty, knowing that a broken board may say anything.

You, the *owner*, set the *fault limit*, which is the most boards that may be broken. An
*explanation* is a set of boards, no larger than that limit, such that every board outside it has
told the truth. A board is *condemned* if it's in every explanation, *cleared* if it's in none, and
otherwise *uncertain*. If every board can test every other, it takes more than twice as many boards
as the limit to be sure of settling them all, so a dozen can cope with five faults. If they can't,
[tell the server your wiring](#wiring) before you add them.

## A whole round
The examples on this page run in order, in one bash session at the top of the project. First build
the server, make up a token to sign in with, and start it on an empty data folder:

```bash
stet build
TOKEN=$(openssl rand -hex 16)
OWNER_TOKENS=me:$TOKEN tmp/main --listen 127.0.0.1:7070 --data "$(mktemp -d)" &
sleep 1  # It prints "listening" when it's ready.
```

These helpers let bash play the owner and the boards. `connect` opens a new connection and signs in.
`say` sends a request on it, and waits for the whole reply. Both fail on `ERR` or no reply.

```bash
connect() { exec 3<>/dev/tcp/127.0.0.1/7070 && say "$@"; }
hear() { read -r -t 10 line <&3 && echo "$line" && [[ $line != ERR* ]]; }
say() {
  (echo "$*" >&3) && hear || return
  [[ $line =~ ^OK\ ([0-9]+)$ ]] || return 0
  for ((n = BASH_REMATCH[1]; n > 0; n--)); do hear || return; done
}
```

**Add the boards.** Each has a name, and a secret key to sign in with. One of these three may be
broken.

```bash
connect OWNER $TOKEN
say LIMIT 1
for name in ada bo cy; do say ADD $name $name-key-0123456789; done
```

**Let them test.** A board asks for a test, and gets a *ticket* number and a neighbor's name. It runs
the test, and reports on that ticket. A real board keeps doing so, and pauses when it gets `WAIT`.

```bash
connect BOARD ada-key-0123456789
say NEXT  # TEST 1 bo
say REPORT 1 FAIL
connect BOARD cy-key-0123456789
say NEXT  # TEST 2 ada
say REPORT 2 PASS
```

**Read the status.**

```bash
connect OWNER $TOKEN
say STATUS
```

Either ada or bo is broken, so cy is healthy, and cy has vouched for ada:

```text
OK 5
limit 1
explanations 1
cleared ada cy
condemned bo
uncertain
```

**Replace the condemned board.** That discards every verdict by or about it, so the testing goes on.
Here two more tests clear the whole bench.

```bash
say REPLACE bo new-bo-key-0123456789
connect BOARD ada-key-0123456789
say NEXT  # TEST 3 bo
say REPORT 3 PASS
connect BOARD new-bo-key-0123456789
say NEXT  # TEST 4 cy
say REPORT 4 PASS
connect OWNER $TOKEN
say STATUS  # cleared ada bo cy
```

Send `ADD` or `REPLACE` **after** the new board is wired in and running. Otherwise its neighbors may
test the old board or an empty socket, and hold that against the new one.

### When to start a new round
The server takes each board to be healthy or faulty for a whole round, or until it's replaced. So
**a diagnosis holds only if no board broke or was fixed between its tests.** The server can't always
notice when one did: a board that breaks after passing may stay cleared, and a healthy one may be
condemned instead. No test is repeated unless you ask.

Send `RETEST` whenever a board may have broken or been fixed since the round began, as when a
cleared board misbehaves, and before you rely on an old diagnosis. The boards then test afresh under
new ticket numbers, and a report on an earlier ticket gets `ERR stale`. If you know which board
changed, `REPLACE` is enough.

### When no explanation fits
`STATUS`, `EXPLAIN`, `SUGGEST` and `SUGGEST WIRE` then reply `UNEXPLAINED` and the limit.
- If more boards are broken than the limit, raise it.
- If one broke midway, send `RETEST`.
- If boards have failed others that they can't reach, put the wiring right, and then send `RETEST`.

## Running it for real boards
- Give `--listen` the bench network's address. Nothing is encrypted, so use a network that you trust.
- Give `--data` a folder to keep the bench in, or leave it out to use `data`. A change is saved there
  before it gets `OK`.
- Set `OWNER_TOKENS` to `name:token`, with commas between several pairs. Each token has to be one
  word, of 16 to 250 bytes. If a name or a token has a colon, a comma or a double quote, write the
  setting as JSON: `{"token":"name"}`.

Stop the server with Ctrl-C or `kill`. When you've finished with the examples, `kill $!` stops theirs.

| Exit code | What it means |
|-|-|
| 0 | The server stopped cleanly. |
| 2 | A setting is wrong. If it's a token, the server says so before it listens or touches its data. |
| 3 | Another server is using the data folder. |
| 4 | The data is damaged. |
| 1 | Something else failed, as when the port is in use. |
| 101, 102, 143 | These are Stet's own, for a panic, a lack of memory, and a shutdown that interrupted a write. |

## Wiring
If a board can't reach every other, list the wires between them. Under `WIRING LISTED`, a test is
*possible* only along a listed wire. Under `WIRING ALL`, which is how a bench starts, every test is.

Send `WIRING LISTED` **before** you add the boards. Otherwise they may be sent to test boards that
are out of reach, and fail them. If it's too late for that, list the wires, and send `WIRING LISTED`
and then `RETEST`.

This example needs a new bench, so stop the first server, and start one on another empty folder:

```bash
kill $! && wait $!
OWNER_TOKENS=me:$TOKEN tmp/main --listen 127.0.0.1:7070 --data "$(mktemp -d)" &
sleep 1
```

Now set up a ring of five, in which each board tests both its neighbors. Then ask for its
*tolerance*, which is how many faults that wiring is sure to pin down.

```bash
connect OWNER $TOKEN
say WIRING LISTED
say LIMIT 2
for name in ada bo cy di ed; do say ADD $name $name-key-0123456789; done
say WIRE ada ed bo
say WIRE bo ada cy
say WIRE cy bo di
say WIRE di cy ed
say WIRE ed di ada
say TOLERANCE  # TOLERATES 2
```

**If the tolerance is below the limit,** the diagnosis is as trustworthy as ever, but boards may
stay uncertain after every test has run. A ring like this one tolerates two faults even with a dozen
boards, and the limit starts at 3. You have three choices:
- Add wires until `TOLERANCE` reaches the limit. For a limit of n, each board needs at least n
  testers, and there must be more than 2n boards. That isn't always enough, but it is in a ring
  where each tests the next n.
- Lower the limit, but only if you're sure that no more boards than that are broken.
- Test anyway. If boards stay uncertain, `SUGGEST WIRE` says where to put a jumper next.

You can move jumpers in the middle of a round. Send `CUT` before you pull one, and `WIRE` after it's
connected. When `CUT` or `WIRING LISTED` makes a test impossible, its ticket is discarded for good,
so even a repeated report gets `ERR stale`. Its verdicts stay and still count. If it becomes
possible again and has no verdict, it can be handed out under a new ticket. `REPLACE` keeps a
board's wires, and a board that's added has none.

### Trading sockets
A *socket* is where a board plugs in on your real bench. If the wires are fixed to the sockets, a
quick way to give a board new neighbors is to have it trade sockets with another:
1. **Pause the testing while the boards are being moved.** Let the boards report the tests that they
   have in hand, and keep them from starting more. The server has no command for that, and can't
   tell a `FAIL` of an empty socket from a real one.
2. Move the two boards. Sign in on a new connection, and ask for `WIRES`. **Wait for the reply,** and
   keep it. Then send `SWAP` on that same connection.
3. Once it gets `OK`, let the testing go on. If it gets no reply or `ERR down`,
   [check before you resend it](#if-a-swap-gets-no-reply).

This is step 2, for ada and bo on the ring:

```bash
connect OWNER $TOKEN && before=$(say WIRES) && say SWAP ada bo
say WIRES  # ada tests bo cy
```

The round carries on where it was. Names, keys and verdicts go with the boards, the limit stays, and
nobody has to sign in again. `SWAP` edits the list under `WIRING ALL` too. A board with a test in
hand reports it as usual, unless the swap has made that test impossible. Then its ticket is
discarded for good, as after a `CUT`, and the report gets `ERR stale`.

## The protocol
A request is one line of words, of up to 256 bytes. A connection's first line is `BOARD key` or
`OWNER token`, which gets `OK`. A listing is `OK n` followed by n lines.

Each board on the bench has one of the server's 32 *seats*. A seat is only a number inside the
server, and a board keeps it even when it moves to another socket. Each seat has four *places*, and
each of the board's connections takes one. A fifth connection closes the oldest, so a board can
always come back after a restart.

| A board sends | The reply |
|-|-|
| `NEXT` | `TEST ticket name` is the best test for this board to run. `WAIT` means that it has no useful one now, and should ask again later |
| `REPORT ticket PASS`, `REPORT ticket FAIL` | `OK` means that the verdict is saved. It's safe to send the same report again |

| The owner sends | What it does |
|-|-|
| `ADD name key` | Adds a board, up to 32 of them. A name has 1 to 32 of `a-z`, `0-9`, `-` and `_`. The key is a secret of 16 to 200 bytes, which you've put in that board alone. It can't be one of the owner's tokens |
| `REPLACE name key` | Discards every verdict and ticket by or about the board, and gives it this key, which may be the one that it had. The rules for a key are as in `ADD` |
| `REMOVE name` | Discards the same, cuts every wire to or from the board, and takes it off the bench |
| `LIMIT n` | Sets the fault limit, from 0 to 5. It starts at 3 |
| `RETEST` | Starts a new round, by discarding every verdict and ticket. The boards, their keys, the limit, the wiring and open connections stay |
| `STATUS` | Lists the limit, the number of explanations, and the boards that are cleared, condemned and uncertain |
| `EXPLAIN`, `EXPLAIN skip` | Lists up to 100 explanations, the smallest first, each as `faulty` and its boards' names |
| `SUGGEST` | Names the best possible test, as `OK tester subject n`, where n explanations are ruled out whatever it finds. Or `NONE` |
| `VERDICTS` | Lists the verdicts, the oldest first, as in `ada failed bo` |
| `WIRE tester subject ...` | Lists a one-way wire from the tester to each subject. If they don't fit in one request, send several |
| `CUT tester subject ...` | Takes those wires off the list |
| `SWAP name name` | Says that two boards have [traded sockets](#trading-sockets). Their names are exchanged in every listed wire, so a wire between them turns round |
| `WIRING LISTED`, `WIRING ALL` | Makes a test possible only along a listed wire, or makes every test possible. Either way, the list is kept and can be edited. It starts as `ALL`, with no wires |
| `WIRES` | Lists `wiring all` or `wiring listed`, and then each board's wires in order of name, as in `ada tests bo cy` |
| `SUGGEST WIRE` | Replies as `SUGGEST` does, with the best of the tests that aren't possible |
| `TOLERANCE` | Replies `TOLERATES n`, the largest limit from 0 to 5 at which running every possible test is sure to leave one explanation. It doesn't depend on the verdicts or today's limit |

Tests that narrow things down come first. After them (when `SUGGEST`'s n is 0), the boards go on to
check one another, which is how a fault beyond the limit comes to light.

A rejected request gets `ERR` and one of these words, and changes nothing.

| The word | What it means | The connection |
|-|-|-|
| `bad` | An argument is wrong, as when a board is wired to itself or swapped with itself | stays open |
| `exists` | A board already has that name | stays open |
| `missing` | No board has that name | stays open |
| `taken` | Another board has that key | stays open |
| `full` | No seat is free | stays open |
| `stale` | A `REPORT`'s ticket isn't one of this board's, so send `NEXT`. Or a `SWAP`'s connection is [too old](#if-a-swap-gets-no-reply) | stays open |
| `denied` | The key or the token is wrong, or the board has to [sign in again](#leftover-connections-floods-and-shutdowns) | is closed |
| `unknown` | The line isn't one of this caller's commands | is closed |
| `long` | The line is too long | is closed |
| `busy` | The server can't serve this caller now | is closed |

`ERR down` means that the disk failed, and closes the connection too. **After `ERR down` or no
reply, the request may or may not have taken effect.**

## Rare cases

### If a SWAP gets no reply
A second `SWAP` trades the wires back. So after no reply or `ERR down`, **check before you resend
it:**
1. Open a **new** connection, and sign in.
2. Send a `LIMIT` with the limit that you already have, and wait for its `OK`. The first `SWAP` has
   then either been saved, or never will be.
3. Ask for `WIRES`. Only if they're as they were before the swap, resend it on this connection.

If one of these steps gets no reply, `ERR busy`, `ERR down` or `ERR stale`, start again from step 1.
For the swap above, where the limit is 2, run this until it prints `swapped`:

```bash
connect OWNER $TOKEN && say LIMIT 2 && now=$(say WIRES) &&
  if [[ $now == "$before" ]]; then say SWAP ada bo; fi && echo swapped
```

This works because once any change of yours has got `OK`, even one that altered nothing, a `SWAP`
gets `ERR stale` on every connection that was opened before that change's, under any token. Such a
`SWAP` changes nothing, whatever its arguments, and the connection's other commands still work.
To swap after that, use a new connection.

The check has limits:
- The `SWAP` must have been sent after its connection's sign-in got `OK`, which `connect` waits for.
  Otherwise the network may hold up the whole connection, and the server would then take it for the
  newer one.
- `WIRES` can tell you only if nothing else changes the wires meanwhile. So settle one change before
  you send the next.
- **Other changes that got no reply can still run late,** even after a later one has got `OK`. A
  late `CUT` can take away a wire that you've since listed, and a late `LIMIT`, even the one in
  step 2, can bring back an old limit.

### Copying and restoring the data
**Stop the server before you copy, move or restore its data folder,** and wait for it to exit.

The server can't know that it's running on a copy, so it hands out again the ticket numbers that
were used after the copy was made. A board's old report could then count for a different test, and
clear a broken board or condemn a healthy one. To restore a copy safely:
1. Stop the server, and put the copy in place of the whole folder.
2. **Have every board drop its tickets,** along with any test that it's running and any report that
   it means to send or resend. That includes a board that's switched off, if it remembers them.
3. Only then start the server.

The boards, keys, limit, wiring and verdicts are then as they were when the copy was made. If the
real bench has changed since, send those changes again, and then `RETEST`.

**A data file that's cut short after a crash can open as an older bench,** with only a line in the
log to say so. Changes that were confirmed are then gone, and ticket numbers are used again. So if
the folder may have been damaged, or only partly copied, treat it as a restored copy.

### Leftover connections, floods and shutdowns
Once a board is removed or its key changes, each connection that it had signed in gets `ERR denied`
at its next request, even if that key is by then back on the bench. The board just signs in again.
A `REPLACE` that keeps the key keeps the connections.

There's no limit for each address, so a flood of hundreds of new connections a second can keep
newcomers out.

At a shutdown, or a board's fifth connection, a request that's under way has a few seconds to
finish. After that its connection is closed: a change gets no reply, and a question gets `ERR busy`.

### Old data
A board that's already saved with a key of over 200 bytes, or with one that's now an owner's token,
goes on working, but needs a new key at its next `REPLACE`. A board that has a token can change the
bench, so restart the server with a different token.

A bench that was saved before there was wiring opens as `ALL`, with no wires. The older server
refuses data that has wiring, so [copy the folder](#copying-and-restoring-the-data) first if you may
want to go back.

## What's proved
These hold for any bench and any verdicts.
- **The diagnosis is exact.** The reply is `UNEXPLAINED` exactly when no explanation fits. Otherwise
  a board is condemned exactly when it's faulty in all of them, and cleared when it's in none.
- **Nobody is misjudged.** If no more boards are broken than the limit, and the healthy ones told the
  truth, `STATUS` gives a diagnosis that condemns no healthy board and clears no broken one.
- **The listings are right.** `STATUS`, `EXPLAIN`, `VERDICTS` and `WIRES` have just the counts and
  the names that they should.
- **The next test is a best one.** `NEXT`, `SUGGEST` and `SUGGEST WIRE` name a test exactly when one
  of those that they choose from is new and could rule out an explanation. No other such test is
  sure to rule out more. A condemned board is given none.
- **The tolerance is exact.** Suppose that the limit is within it, no more boards than the limit are
  broken, and the healthy ones told the truth. Then once they would all get `WAIT`, no board is
  uncertain. At any higher limit, two sets of faults could fit every result.
- **Each command does to the bench just what the protocol says,** and is accepted exactly when it
  should be. A question or a rejected command changes nothing. `REPLACE` and `REMOVE` discard exactly
  the verdicts and tickets by or about that board, and `RETEST` discards them all.
- **A discarded ticket never comes back,** and only a possible test ever has one.
- **A swap changes neither the verdicts nor the tolerance,** and the same one twice puts the wires
  back. Each connection has a number, and a swap is stale once you've made a change on a higher one.
- **A board speaks only for itself.** It can't change the boards, the limit or the wiring, take back
  a verdict, or report another's test. It's denied exactly when it has been removed, or its key
  changed, since it signed in. It has at most four places, and never takes another seat's.
- **The owner's commands need a token.** No new key is on the list of tokens, or too long for a
  `REPLACE`.
- **A change is confirmed only after the store has said that it's saved.**

### Where the proofs stop
They say what a command does to the bench that it's given, and to the records of which connections
are out of date. They don't say that it's given the current ones, or takes effect there just once. A
command that's "accepted" can still get `ERR down` or no reply, and a question can get `ERR busy`.

The proofs trust the library to save data and to check a token, and treat two keys as the same if
their SHA-256 hashes are. They say nothing of a request that panics, or runs out of time or memory.

## What's only tested
- Requests are read and answered, a sign-in is checked against the current bench, and each command
  takes effect on that bench once. For this, random sessions of every command, with crashes between
  them, are compared with a model that tries every set of boards.
- Confirmed changes survive, and a `SWAP` is never left half done. Each command that saves is tried
  with a crash, a power cut and a bad disk at each write.
- Connections are numbered in the order that they're opened, and the wires trade exactly once if you
  follow the check after an unanswered `SWAP`. Connections stay signed in through a swap.
- A connection is closed when it loses its place, and not before, so no board can crowd out the
  others. A change that's canceled gets no reply, and doesn't blame the disk.
- The server copes with boards that call at once, with being full, and with silent or slow callers.
- It starts only with tokens that can sign in, and each of them is on the list that keys are checked
  against. It won't start on data that's in use, or that was cut short after a clean stop.
- Old data still opens, and a saved key that would now be refused still works.
- Keys and tokens stay out of replies, the log and the disk.
- The built server gets through a round of 32 boards, with and without listed wires, and answers
  `TOLERANCE` for them in under two seconds.
- Some details are only tested too: which names are valid, which word most of the owner's rejected
  changes get, the order of the names on a line, and how ties between tests are broken.

Two things are neither proved nor tested: the steps for restoring a copy, and the `ERR busy` that
follows too many wrong tokens from a public address.

## The code
The modules are in src/.
- **seats**, **evidence**, **diagnosis** and **planning** go from sets of boards to explanations, a
  diagnosis and a next test.
- **wiring** says which tests are possible, and **tolerance** how many faults they can pin down.
- **bench** has the boards, wiring, tickets and verdicts, and **state** saves it.
- **board** and **owner** carry out the commands, **reports** words the owner's replies, and
  **rejection** lists the errors.
- **talk** handles a connection, **requests** reads its lines, and **places** limits how many
  connections a board has.
- **board_keys** and **owner_tokens** say what a key and a token may be, and **badges** shuts out a
  board's leftover connections.
- **arrivals** numbers the connections, so that **swap_fence** can tell when a `SWAP` is stale.
- **main** starts the server, and has the claims about all of it.

A file whose name ends in **_proof** has a module's longer lemmas, and **bench_terms** has the terms
that claims use to describe a change.

A module's own tests are beside it. Those in src/scenes/ run the whole server on a simulated network
and disk, with a file for each subject, and test/run.stet runs the built server. To check everything,
run `stet prove --thorough` and then `stet test --thorough --scripts`.
