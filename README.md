# Grain Warehouse Receipt Office

This HTTP service keeps a grain warehouse's books. An operator weighs in a farmer's load, and the farmer gets a receipt for its dried weight. The farmer can transfer that receipt, pledge it to a lender or withdraw the grain. Pledged grain stays until the lender releases it, and the warehouse always has the stock for its receipts. A register records what happens to each receipt. SPEC.md gives every route and rule.

## Trying it
Build the service, and start it with a port, a new data folder and its callers. A name that begins with `op-` is an operator. Use random tokens for a real office.

```sh
stet build
PORT=8080 DATA=data STET_MEMORY=1G \
  TOKENS=op-ann:op-ann-0123456789abcdef,bob:bob-0123456789abcdef,cy:cy-0123456789abcdef tmp/main
```

In a second shell, define `post`, which sends a caller's request with their token.

```sh
post() { curl -s "127.0.0.1:8080$2" -H "authorization: Bearer $1-0123456789abcdef" -d "$3"; echo; }
```

Ann weighs in 20,000 kg of Bob's corn. It's wet, so he gets receipt 1 for 18,934 kg.

```console
$ post op-ann /loads '{"ticket":"T1","holder":"bob","grain":"corn","grade":2,"gross_kg":30000,"tare_kg":10000,"moisture":200}'
{"kind":"load","ticket":"T1","holder":"bob","grain":"corn","grade":2,"gross_kg":30000,"tare_kg":10000,"moisture":200,"operator":"op-ann","net_kg":20000,"shrink_kg":1066,"kg":18934,"receipt":1}
```

Bob pledges 10,000 kg to Cy, and then can't withdraw 15,000. Each action gives the receipt's current version, so a request that's sent twice acts only once.

```console
$ post bob /receipts/1/pledge '{"version":1,"lender":"cy","kg":10000}'
{"id":1,"grain":"corn","grade":2,"holder":"bob","kg":18934,"pledged_kg":10000,"lender":"cy","status":"open","version":2,"parent":null}
$ post bob /receipts/1/withdraw '{"version":2,"kg":15000}'
{"error":"pledged"}
```

Cy releases the pledge, and Bob withdraws his grain. `drawn` is what was taken from grades 1 to 5.

```console
$ post cy /receipts/1/release '{"version":2,"kg":10000}'
{"id":1,"grain":"corn","grade":2,"holder":"bob","kg":18934,"pledged_kg":0,"lender":null,"status":"open","version":3,"parent":null}
$ post bob /receipts/1/withdraw '{"version":3,"kg":15000}'
{"id":1,"grain":"corn","grade":2,"holder":"bob","kg":3934,"pledged_kg":0,"lender":null,"status":"open","version":4,"parent":null,"drawn":[0,15000,0,0,0]}
```

`GET /entries` now shows those four changes. If a load is keyed wrong, an operator voids it with `POST /tickets/{ticket}/void` and its receipt's version, and keys it again under a new ticket. A void is refused once any of the load has been transferred or withdrawn, if its own grade lacks the stock, or while any of it is pledged.

## What's proved
`stet prove` shows that no route, even one that's added later, can save a change that breaks these rules. Most are also checked on each change, which would get 500 and save nothing if it broke one.
- Only an operator files a ticket, in their own name, and no ticket is changed or deleted. A load gives its holder a receipt for exactly its dried weight.
- Every receipt comes from one load, or from a parent that loses just that weight. None grows, changes its holder or is deleted, each change raises its version by 1, and the ids have no gaps.
- Only its holder spends or pledges a receipt, apart from a void. Only its lender lowers a pledge, which never exceeds its receipt.
- Only an operator voids a load, only once, and only while it's whole and unpledged. The void takes exactly that load off the books, and changes no other receipt.
- There's stock for all the receipts, at their grade or better. It's what came in less what went out, and moves only by a ticket, a void or a withdrawal. What's outstanding moves exactly with the receipts.
- No change takes a caller past 100,000 transfers, or adds to those of one who's past already.
- Each change to a receipt adds exactly one entry, by its caller, and no entry is changed or removed. Going through a receipt's entries gives its weight, pledge, lender and version, and only a closed receipt can have none.
- An entry's time is never before the clock's second, nor more than an hour after it.

These are proved of the functions that decide a call.
- The spec's promises P1 to P4 hold. They cover a wet load's weight, when an adjustment is allowed, what a withdrawal draws and who may make one.
- A write passes the office's checks exactly when the spec's rules and limits allow it, and saves the values that it was given. Saving can still fail, as on a full disk. The program starts with the spec's limits.
- Every route is declared as needing a token, and the check on operators' routes admits exactly the names that begin with `op-`.
- A receipt is shown exactly to operators, its holder and its lender, and anyone else gets the same `not_found` as for an unknown id. A page of receipts is in order, skips none, and has a `next` exactly when more follow.
- Each step of an upgrade leaves the counts of transfers, the catalog that finds receipts by name, or the register right once it's done, even if an earlier start was stopped partway.

That a page has only the receipts or entries that its caller may see is checked on every call, and a page that broke this would get 500.

The proofs show that a new office starts out sound and that each change keeps it so. They take on trust the store, the sign-in library and what an earlier release saved. They say nothing of memory, disk space, speed or what timing reveals. A panic, which would get 500 and save nothing, is ruled out only inside the four functions of P1 to P4.

## What's only tested
`stet test --scripts` covers the code around the proved functions.
- It checks that a token signs in the right caller, that a name listed twice stops the start, and that only operators read tickets.
- It checks that each route reads its request, passes on those values and the limits, and sends the right answer or the first refusal, whatever the host's name or a browser's headers.
- It checks an entry's exact time, and that a page of entries follows its filters, is in order and skips none.
- It compares random calls with a plain model of the spec (P5), and checks that an outsider is sent the same bytes whatever is hidden from them.
- It makes calls at the same time (P6), and tries a kill, a power loss and a failing disk during each kind of change (P7).
- It checks that older data is upgraded before the first call, even if a start fails, and that the rules on every change do refuse a bad one.
- It runs the built program under load and in little memory.

The two scripts in slow/ check a full office's limits, speed and memory. They take several minutes, and are run by hand.

## Limits
A call that one of these limits refuses gets 409 `limit_reached`.
- The office holds 1,000,000 tickets and 1,000,000 receipts, closed ones included. While it has room for one of each, no limit refuses a valid load.
- One caller may make 100,000 transfers in all, even to themselves, and the count never falls. They can then still pledge, release, withdraw, and receive loads and transfers. Ten callers together could fill the office, and nothing empties one that's full.
- A transfer can't raise a holder's open receipts above 10,000. Loads count in that number, and may take it higher. A holder with 10,000 or more must close some before being sent one or splitting one, but can transfer to others, or transfer a whole one to themselves.

## What callers should know
- A hidden receipt leaves traces. Ids show how many receipts there are, `GET /stock` shows the weight of each load, void and withdrawal to someone who watches it, and a transfer's `limit_reached` can show that `to` has 10,000 or more open receipts.
- A page on another site has to send `content-type: application/json`, or no cookie. Otherwise its POST gets 401, even with a valid token.
- Two refusals come before 401. A path of over 4,096 bytes gets 414, and a public address that keeps sending wrong tokens of under 16 bytes gets 429.

## Looking after the service
The service listens on 127.0.0.1 alone, so callers on other machines need a proxy. It answers to any host name.

### Names
Never give a name to someone else. Whoever has a name in TOKENS gets its receipts, and can release what's pledged to it. If you drop a lender's name, the pledges to it stay until you put it back. The service won't start if a name is listed twice, and says which. To change a token, replace it and restart.

### The clock
An entry that's made under a wrong clock keeps its wrong time. Once the clock is put right, new entries have the right time again. But if the last one is ahead by an hour or less, they share its time until the clock catches up. So times can go back, and only the ids give the order.

### Memory
Give the service 1 GB, and say so with STET_MEMORY=1G or a container's limit, since its caches are sized by that. With names of up to 64 bytes, a full office then fits, however long the register grows. Names of up to 255 bytes work, but the 1 GB isn't promised for them. When memory runs short, a valid change gets 507.

These figures are for a million tickets and pledged receipts, with 64-byte names. With 3,000,000 entries, the slowest page of them took 12 ms.

| Entries | Most memory | Disk | Start after a kill |
|-|-|-|-|
| 3,000,000, with one holder | 300 MB | 0.9 GB | 0.2 s |
| 19,000,000, with 100 holders | 425 MB | 4.5 GB | 1.3 s |

### The disk
Watch the free space, because on a full disk every change gets 507, loads included. Callers could fill it, since entries have no limit, and a holder and a lender can pledge and release the same grain without end.

Tickets, receipts and entries are kept on disk, and each change is synced there before it's answered. A pledge's or a release's entry takes about 200 bytes with 64-byte names. With names of up to 20 characters an entry takes about 75, and a transfer's about 160. Allow three times that, as the files are rewritten from time to time. The store also holds up to 350 MB in reserve, which the table includes.

### Backups
Stop the service cleanly before you copy, move or restore DATA. If the folder is replaced while it runs, changes get 503, apart from any in the first 10 ms or so, which are answered but saved in the old folder. If its journal is cut short after a kill, it starts with what's left, and at most logs a line. Once it has data, set DATA_THERE=1, so that a mistyped DATA can't start an empty office.

### Upgrades
Back up DATA before an upgrade. Earlier releases refuse data that has been upgraded, and may do so even after a first start that failed, as on a nearly full disk. In that case, make room and start the new release again, or else restore the backup.

The first start needs room on the disk, and if it's stopped, the next start finishes the work. If the earlier release kept its tickets and receipts in memory, that start moves them to the disk. For a full office with 64-byte names, this took 23 s and 710 MB, so 1 GB is enough. With longer names, give it as much memory as the earlier release needed. On data from before the register, it also writes an `opening` entry for each open receipt, and counts the transfers if that release didn't, which took 38 s in all for a million.

## The code
In src/, start with office.stet, which says what each call does. It gets its arithmetic from shrink.stet and cover.stet, and changes the rows of ledger.stet and receipt.stet. register.stet writes the entries, catalog.stet finds receipts by name, and access.stet says who may see what.

state.stet has the stored data, rules.stet lists the rules on every change, and the `_rule` files spell them out. upgrade.stet adds what older data lacks. The `_routes` files have the handlers, which share wire.stet, fields.stet, paging.stet and receipt_reply.stet. The cases from the spec and the tickets are in main.tests.
