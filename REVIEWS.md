# Reviews

## 2027-01-07, of b8abcc0
I found no new bug. The memory bug below is still open, since the code hasn't changed. It didn't appear with short names: a full office with names of up to 6 bytes reached 31,000,000 entries, over two restarts, with no 507. Its memory leveled off, and peaked at 714 MB. The slowest page that I timed there took 11 ms.

### For the owner to decide
The spec, README.md or NOTES.md allows each of these, but it could hurt a user. I tried all three.
1. **One change made under a wrong clock misdates every later entry.** I set the clock ten years ahead for one load, and then put it right. Later entries all had that load's `at`, in 2037, even after a restart. R20 asks for this, but the register then gives no true time for ten years, and nothing can mend it.
2. **A name that's listed twice in TOKENS is one caller, with no warning.** With two `bob:` pairs, each token withdrew from the same receipt. That's handy for changing a token, but a second farmer who's added as `bob` gets the first one's grain. A token that's listed twice does stop the start.
3. **An upgrade that fails on a full disk can leave neither release able to start.** On data from cd4b2c0, this build stopped with "it can't be saved now: full", and cd4b2c0 then refused the data. Once there was room, this build finished the upgrade and had lost nothing. README.md says to back up first, but not that a failed start can also shut the way back.

### What I tried, with no bug found
The disk's faults and the clock were simulated, by changing what the built program's system calls returned. I didn't try a real full disk or a power cut.
- **A full disk,** at several sizes, with 24 writers, kills and restarts. Writes got 507 and saved nothing, reads worked, and no answered change was lost. Writes resumed within a second of there being room, except once, when they still got 507 after 3 s. That didn't recur in 12 more tries.
- **Failing writes and syncs,** through 20 kills, with three callers sending each ticket and retrying. Every ticket that got 201 or `duplicate_ticket` was there in the end, and no entry that a reader had seen was changed or lost.
- **The limit on transfers.** 200 connections, two kills and a dropped name left the caller with exactly 100,000. Older data with 998,800 by one caller opened in 3 s, and that caller could pledge and withdraw, but not transfer.
- **Upgrades and going back.** A full office from 62bb020 with 72-byte names opened in 1 GB. Three earlier releases refused data that they couldn't keep, and left it whole. A journal with no register's folder, or with one from another time, didn't start.
- **The clock** set back an hour or to 1970, set 200 years ahead, and jumping by hours during writes.
- **HTTP.** Chunked bodies at the limit, tokens in trailers, pipelining, half-closed connections, requests hidden in a refused body, and a proxy's headers. In a full office, 3,000 stalled readers or 8,000 half-sent requests didn't hold up other callers.
- **Running it.** SIGTERM, SIGINT and SIGHUP while busy, a log that's stalled, closed or full, 3,000 callers, and names that begin alike.

## 2027-01-06, of 906477a
### Bug: in 1 GB, a large office refuses valid calls, depending on its names and its register's length
**Input.** Start with STET_MEMORY=1G, as README.md says, with one operator, one lender and 100 holders. Over 100 connections at once, post 1,000,000 loads with 40-character tickets, and have each holder pledge 5 kg of each of their receipts to the lender. Then release and pledge those 5 kg over and over.

**Right answer.** Every call succeeds. SPEC.md says "A full office must run in 1 GB of memory, however long the register grows", and puts no limit on a name. Rule 10 of NOTES.md says that a valid load is accepted while there's room for a ticket and a receipt.

**What it did.** It answered 507 `server_error`, and logged "memory is full, so nothing was saved". The disk had over 70 GB free.

| Bytes in each name | Result |
|-|-|
| 20 | No refusal by 11,700,000 entries, where I stopped. Peak memory had risen from 596 MB, at 3,000,000 entries, to 785 MB. |
| 39 or 40, as in `first-national-agricultural-bank-of-iowa` | No refusal by 6,400,000 entries, but **5,679 calls refused** by 8,100,000. After a restart, 18,422 more pledges were refused, in spells, over the next 5,000,000 calls. |
| 72 | Refused before the office was full: **955,699 of the million loads** were accepted. |
| 255, the longest that starts | Refusals began at about 340,000 tickets, and 398,749 loads were accepted. |

The 40-byte office was filled by the release at 62bb020 and then upgraded, and a seventh of its loads were voided. The others started empty on this build. README.md's "at most 530 MB" is for names as short as `bob`: at 40 bytes, the same 3,000,000 entries took 732 MB of memory and 1.5 GB of disk.

### For the owner to decide
The spec, README.md or NOTES.md allows each of these, but it could hurt a user. I tried all but the last.
1. **A holder can keep a wrongly keyed load.** After Bob transferred 1 kg of a 63,000 kg load to himself, the void got `spent`, though he still held all of it. Writing off the excess got `uncovered`.
2. **A pledge of 1 kg blocks a void** (the open question in NOTES.md), even if its lender has been dropped. That's worse than a delay: while the void got `pledged`, Bob withdrew the other 62,999 kg. The ticket has no such refusal.
3. **Someone else's withdrawal can block a void.** Cy's grade 3 withdrawal drew 1 kg of grade 2, and the void of Bob's untouched grade 2 load then got `insufficient`.
4. **A dropped holder's load can be voided, but not keyed again** until the name is put back (`unknown_party`).
5. **A journal that's cut short after a kill loses answered changes.** With half of it, the service started with 44 of 100 loads, logged one line, and gave out a used ticket and receipt id again.
6. **One caller can stop another from being sent receipts.** After Bob sent Cy 10,000 of 1 kg each, the bank's transfer to Cy got `limit_reached`. Cy's loads still worked.
7. **Two callers can fill the disk, and ten can fill the office for good,** as README.md says. You've already accepted the first.

README.md is also out of date on a DATA folder that's replaced while in use. The service doesn't go on writing to the old one: writes got 503, and no answered change was lost.

### What else I tried, with no bug found
- 40,000 random calls against a model of my own, with filtered pages, odd and dropped names, restarts, and data from three earlier releases.
- 24 callers racing voids and actions through 12 kills. Every answered change had its entry, and the register and the books added up.
- Three kills of the first start on a million older receipts. Each got one opening. No page that I timed took over 50 ms, even with 8,000,000 entries.
- Odd numbers, JSON, paths, queries, methods and headers, strangers, repeats, and the edges of the limits on a body and on open receipts.
- Each file of a 130,000-entry office cut, removed, or with a bit flipped. It refused to start, gave 500, or gave an operator the same answers. DATA behind a link works. A second server on the same DATA refuses to start, as does the previous release on data with a void.

### What README.md calls proved
- "A valid call is accepted" said too much. Its claims cover the office's own checks, and the store can still refuse to save, as in the bug above. README.md now says so.
- It now also says that matching a token to its caller is only tested, and that a panic is ruled out only inside the four functions of P1 to P4.
- The rest matches its claims. I reworded what was hard to read, and stated the gap about older data once.
