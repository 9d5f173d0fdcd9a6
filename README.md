# Grain Warehouse Receipt Office

An HTTP service that turns weighed loads of grain into receipts, which farmers transfer, pledge to lenders and redeem. A register, at `GET /entries`, records what happens to each. SPEC.md gives its routes and rules.

## Running it
Build it with `stet build`, and start it with a port, a data folder and its callers. A name that begins with `op-` is an operator. Use random tokens in place of these.

    PORT=8080 DATA=data STET_MEMORY=1G TOKENS=op-ann:[REDACTED],bob:[REDACTED] tmp/main

It listens on 127.0.0.1 alone, so callers on other machines need a proxy. It answers to any host name. Weigh in a load for Bob, and have him withdraw some of it:

    curl 127.0.0.1:8080/loads -H 'authorization: Bearer [REDACTED]' \
      --json '{"ticket":"T1","holder":"bob","grain":"corn","grade":2,"gross_kg":30000,"tare_kg":10000,"moisture":200}'
    curl 127.0.0.1:8080/receipts/1/withdraw -H 'authorization: Bearer [REDACTED]' \
      --json '{"version":1,"kg":5000}'

If a load was keyed wrong, an operator voids it with `POST /tickets/T1/void` and its receipt's `{"version":…}`, and keys it again under a new ticket. That's refused once any of it has been transferred or withdrawn, if its own grade hasn't the stock, and **while any of it is pledged**, so the lender has to release it first.

**Never give a name to someone else.** Whoever has a name in TOKENS gets its receipts, and can release what's pledged to it. If you drop a lender's name, the pledges to it stay until you put it back. The service won't start if a name is listed twice, and says which. To change a token, replace it and restart.

**An entry made under a wrong clock keeps its wrong time.** Once the clock is put right, new entries have the right time again, unless the last one is ahead by an hour or less, in which case they share its time until the clock catches up. So times can go back, and only the ids give the order.

**Give it 1 GB, and keep names to 64 bytes.** Say so with STET_MEMORY=1G or a container's limit, since the caches are sized by that. A full office then fits, however long the register grows. Longer names work, up to 255 bytes, but the 1 GB isn't promised for them. Tickets, receipts and entries are kept on disk, and each change is synced there before it's answered. These figures are for a million tickets and pledged receipts, with 64-byte names:

| Entries | Most memory | Disk | Start after a kill |
|-|-|-|-|
| 3,000,000, with one holder | 300 MB | 0.9 GB | 0.2 s |
| 19,000,000, with 100 holders | 425 MB | 4.5 GB | 1.3 s |

With 3,000,000 entries, the slowest page of them took 12 ms.

**A pledge's or a release's entry takes about 200 bytes of disk with 64-byte names.** With names of up to 20 characters an entry takes about 75, and a transfer's about 160. Allow three times that, as the files are rewritten from time to time. The store also holds up to 350 MB in reserve, which the table includes.

**Callers could fill the disk.** Entries have no limit, and a holder and a lender can pledge and release the same grain without end. On a full disk every change gets 507, loads included, so watch the free space.

Stop the service cleanly before you copy, move or restore DATA. If the folder is replaced while it runs, changes get 503, apart from any in the first 10 ms or so, which are answered but saved in the old folder. If its journal is cut short after a kill, it starts with what's left, and at most logs a line. Once it has data, set DATA_THERE=1, so that a mistyped DATA can't start an empty office.

The first start on an earlier release's data moves its tickets and receipts to the disk. For a full office with 64-byte names, that took 23 s and 710 MB of memory, so 1 GB is enough. With longer names, give that start as much memory as the earlier release needed. On data from before the register, it also writes an `opening` entry for each open receipt, and counts the transfers if that release didn't, which took 38 s in all for a million. It needs room on the disk, and if it's stopped, the next start finishes the work.

**Back up DATA before an upgrade, since even one that fails can shut the way back.** Earlier releases refuse the data afterwards, and may do so after a first start that failed, as on a nearly full disk. Then make room and start the new release again, which finishes the upgrade, or else restore the backup.

## Limits
A call that a limit refuses gets 409 `limit_reached`.
- **The office** holds 1,000,000 tickets and 1,000,000 receipts, closed ones included. While it has room for one of each, no limit refuses a valid load.
- **One caller may make 100,000 transfers in all.** Each successful one counts, even to themselves, and the count never falls. At the limit they can still pledge, release, withdraw, and receive loads and transfers.
- **A transfer can't raise a holder's open receipts above 10,000.** Receipts from loads count in that number, and loads may take it higher. A holder with 10,000 or more can't be sent one or split one, but can transfer to others, or transfer a whole one to themselves.

Ten callers together could still fill the office, and nothing empties one that's full. A holder who has been sent 10,000 receipts must close some before being sent more.

## What callers should know
- **A hidden receipt leaves traces.** Ids show how many receipts there are, `GET /stock` shows each load's, void's and withdrawal's weight to someone who watches it, and a transfer's `limit_reached` can show that `to` has 10,000 or more open receipts.
- **From a page on another site, send `content-type: application/json`, or no cookie.** Such a page's POST that has a cookie, and is sent as plain text or a form, gets 401 even with a valid token.
- **Two refusals come before 401.** A path of over 4,096 bytes gets 414, and a public address that keeps sending wrong tokens of under 16 bytes gets 429.

## What's proved
### For every route
No route can save a change that breaks one of these, and that includes routes added later.
- **Operators.** Only a caller whose name begins with `op-` files a ticket, and the ticket names that caller. No ticket is changed or deleted.
- **Loads.** A load's ticket has the net, shrink and credited weights of R1, at its grain's base moisture. Its holder gets a new receipt for the credited weight, of that grain and grade.
- **New receipts.** Each comes from one new load's ticket, or from a parent of the same grain and grade that loses just that weight. It starts at version 1, with no pledge. Ids run 1, 2, 3 and on, with no gaps.
- **Changes to receipts.** Only its lender lowers a pledge, and they can't pass it to anyone else. Only its holder spends or pledges a receipt, apart from a void. A pledge never exceeds its receipt. Each change raises the version by 1, and no receipt grows, changes its holder or is deleted.
- **Voids.** Only an operator voids a load, and only while its receipt has all of the load's weight and no pledge. A void closes that receipt, and changes no other. It takes exactly the credited weight off the stock and the outstanding weight of the load's grain and grade, and off `received_kg`, and changes no other figure in the books. No load is voided twice.
- **The books.** There's stock for all the receipts, at their grade or better. A grain's stock is what came in less what went out, and what's outstanding moves exactly with the receipts of that grain and grade. Stock moves only by a load, an adjustment, a void or a withdrawal, and a withdrawal ships just what comes off the receipt.
- **The limit on transfers.** A caller's count is the number of transfers that they've made. No change takes it past 100,000, or raises it if it's past already.
- **Finding receipts by name.** The lists that the pages and the limit on open receipts go by have each receipt under just its holder and its lender, and count it for its holder just while it's open.
- **One entry for each change.** A change that alters or issues a receipt adds exactly one entry, about that receipt and by that caller. Any other change can add only openings, by nobody. A new entry has its receipt's version, holder, grain and grade, as the change leaves them.
- **Entries stay.** None is changed or removed. Their ids run 1, 2, 3 and on, with no gaps.
- **An entry's time** is never before the second in which its change was made, by the clock, nor more than an hour after it. It's never earlier than the previous entry's, unless by over an hour.
- **The register adds up.** Going through a receipt's entries gives exactly its weight, pledge, lender and version, and only a closed receipt can have none.

The proofs show that each change keeps sound data sound, and that a new office starts out so. They don't go back over what an earlier release saved.

Most of these rules are also checked as each change is made, and a change that failed a check would get 500 and save nothing.

### Of the functions that decide a call
- **A wet load's weight (P1).** Shrink gives the greatest weight that the formula allows.
- **Adjustments (P2).** One is allowed exactly when the source holds enough and the grain stays covered, and it moves just the weight asked.
- **What a withdrawal draws (P3).** It's the weight asked, from stock that's there, of the receipt's grade first and then each better one, and it leaves the grain covered.
- **Who may withdraw (P4).** A receipt allows a withdrawal exactly when its holder asks, with the current version, for no more than the free weight.
- **The rules refuse no valid call.** A load, an adjustment, a void and each of the four actions pass the office's checks exactly when the spec's rules and limits allow them. So a valid load passes while the office has room for a ticket and a receipt, however many receipts its holder has. Saving it can still fail (below).
- **What's saved is what was asked.** A load or an adjustment is filed under its own ticket, with the values that it was given, and a void is of the ticket that it was given. An action saves the weight that it was given, for the lender or new holder that it was given. A transfer or a withdrawal leaves the pledge as it was.
- **The limits.** The program starts its server with the spec's: 1,000,000 tickets, 1,000,000 receipts, 100,000 transfers by one caller and 10,000 open receipts of one holder.
- **Older transfers.** In data from before the limit on transfers, each caller's are counted correctly from the receipts.
- **Older receipts.** Once the start finds no more of them to add to those lists, the lists are right. That holds even if an earlier start was stopped partway.
- **What an entry names.** A load's or a void's entry has its ticket, a pledge's or a release's its lender, a transfer's its `to` and its new receipt, and a withdrawal's what was drawn.
- **Openings.** In data from before the register, once the start finds no more openings to write, the register adds up. That holds even if an earlier start was stopped partway.
- **Privacy.** A lookup gives a receipt exactly to operators, its holder and its lender. For anyone else, a lookup or an action gets the same `not_found` as for an id that doesn't exist. A page has just the receipts that its caller may see, in order, with none skipped, and has a `next` exactly when they may see more. That its caller may see each one is also checked on every call. The two routes that show receipts never succeed without asking, and ask on behalf of the real caller.
- **Who sees an entry.** A page has only entries that name the real caller as `holder`, `lender` or `to`, unless that's an operator. This rule is checked on every call, and a page that broke it would get 500. Finding the entries is only tested, and that includes the filters, the order, `next` and that none is skipped.
- **Signing in.** Every route is declared as needing a token.
- **The check on operators' routes** admits exactly the names that begin with `op-`.

### Where the proofs stop
- **Nothing is proved about memory, disk space or speed.** When memory or the disk runs short, a valid call gets 507, even a load.
- The code around the proved functions is only tested. That includes:
  - that a token signs in the caller whom TOKENS names
  - that each route passes on the request's values and the office's limits, and sends back the answer
  - that older transfers are counted, older receipts listed and the openings written, before the first call
  - that `GET /tickets/{ticket}` is for operators only
  - that an entry's time is exactly the clock's, or else the previous entry's
  - which refusal a call gets, apart from `not_found` for a hidden receipt, and an adjustment's `insufficient` and `uncovered`
- A panic, which would get 500 and save nothing, is ruled out only inside the four functions of P1 to P4.
- Privacy doesn't cover timing, or the traces that a hidden receipt leaves (above).
- The proofs take the store and the sign-in library on trust.

## What's only tested
- Reading requests, with each field's type and range, writing replies, and the order of refusals.
- Random sequences of calls from two operators and four other callers, against a plain model that was written from the spec (P5). It compares the replies, the books, tickets, and pages of receipts and of entries, and some runs have small limits on transfers and open receipts.
- That an outsider is sent the same bytes by every route, in two runs that differ only in someone else's pledge, transfer, load or void.
- That a name listed twice in TOKENS stops the start, with no token in the message and DATA untouched.
- That no table that grows with the tickets, receipts or entries is in memory.
- That no reply depends on the host's name or on the headers that a browser adds, apart from the POST from another site (above).
- That the rules on every change do refuse a bad one.
- Calls at the same time (P6), and a kill, a power loss or a failing disk during each kind of change (P7), whose entry is kept or lost with it.
- That a caller's count outlasts a restart, a kill and being dropped from TOKENS, and that older data opens, with one opening for each open receipt in order, even if its first start fails, and that its loads can be voided.
- test/built_program.py runs the real program under load, takes a caller and a holder to their limits, kills it and checks its files' modes. test/small_memory.py runs a fourteenth of a full office with 64-byte names in 64 MB. slow/full_size.py fills it to a million tickets and receipts, and checks that loads and transfers are as fast for a caller with large counts, which takes several minutes. So does slow/long_register.py, which checks the memory and the pages' speed with 3,000,000 entries and 64-byte names.

## The code
The arithmetic is in src/shrink.stet and src/cover.stet, and the two kinds of row that have rules are in src/ledger.stet and src/receipt.stet. src/office.stet puts them together for each call, src/register.stet writes the entries of src/entry.stet, src/lists.stet finds receipts by name, src/access.stet says who may see what, and src/state.stet and the `_rule` files have the rules on every change. src/tokens.stet, src/wire.stet, src/fields.stet and the `_routes` files are the HTTP side.
