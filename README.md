# Grain Warehouse Receipt Office

An HTTP service that turns weighed loads of grain into receipts, which farmers transfer, pledge to lenders and redeem. SPEC.md gives its routes and rules.

## Running it
Build it with `stet build`, and start it with a port, a data folder and its callers. A name that begins with `op-` is an operator. Use random tokens in place of these.

    PORT=8080 DATA=data TOKENS=op-ann:[REDACTED],bob:[REDACTED] tmp/main

It listens on 127.0.0.1. Weigh in a load for Bob, and have him withdraw some of it:

    curl 127.0.0.1:8080/loads -H 'authorization: Bearer [REDACTED]' \
      --json '{"ticket":"T1","holder":"bob","grain":"corn","grade":2,"gross_kg":30000,"tare_kg":10000,"moisture":200}'
    curl 127.0.0.1:8080/receipts/1/withdraw -H 'authorization: Bearer [REDACTED]' \
      --json '{"version":1,"kg":5000}'

The data is kept in memory, and each change is synced to disk before it's answered. A million tickets and receipts took about 340 MB, and 2 s to start. Give it 1 GB.

## What's proved
- **A wet load's weight (P1).** Shrink gives the greatest weight that the formula allows. Each grain's base moisture is only tested.
- **Adjustments (P2).** One is allowed exactly when the source holds enough and the grain stays covered, and it moves just the weight asked.
- **What a withdrawal draws (P3).** It's the weight asked, from stock that's there, of the receipt's grade first and then each better one, and it leaves the grain covered.
- **Who may act (P4).** A receipt allows a withdrawal exactly when its holder asks, with the current version, for no more than the free weight. Pledges, transfers and releases have claims of the same kind.
- **The books.** Every grain is covered, its stock is what came in less what went out, and what's outstanding moves exactly with the receipts of that grain and grade.
- **Receipts.** No route lowers a pledge or changes its lender for anyone but that lender, or spends or pledges a receipt for anyone but its holder. A pledge never exceeds its receipt. Each change to a receipt raises its version by 1, and none is deleted or changes its holder.
- **Tickets.** No route changes or deletes one.
- **Privacy.** Looking up one receipt gives it only to an operator, its holder or its lender. Lists of receipts are only tested.

P1 to P4 and privacy are proved of the functions that decide them. That each route passes those the request's values, and uses their answers, is only tested. The books, receipts and tickets are proved for every route.

The proofs take the store and the sign-in library on trust. The rules about receipts, tickets and outstanding totals are also checked on every change.

## What's only tested
- Reading requests, writing replies, the order of refusals, who is an operator, receipt ids, paging and the limits.
- Random sequences of calls, against a plain model that was written from the spec (P5).
- Calls at the same time (P6), and a kill, a power loss or a failing disk during each kind of change (P7).
- test/built_program.py runs the real program under load and kills it. slow/full_size.py fills it to a million tickets and receipts, which takes about two minutes.

## The code
The arithmetic is in src/shrink.stet and src/cover.stet, and the two kinds of row that have rules are in src/ledger.stet and src/receipt.stet. src/office.stet puts them together for each call, and src/state.stet has the rules on every change. src/wire.stet, src/fields.stet and the `_routes` files are the HTTP side.
