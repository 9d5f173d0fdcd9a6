# Notes

## Open questions about the spec
None.

## Rules that must always hold
1. The grain that my receipt promises is in the warehouse, at my grade or better.
2. Grain that's pledged to me stays on its receipt until I release it.
3. Nobody but me can pledge, transfer or withdraw my grain, and only my lender and the operators can see my receipt.
4. A load is credited once, at its exact dried weight, and a request that I repeat never acts twice.
5. The books add up: the stock is what came in less what went out, and what's outstanding is what the receipts say.
6. What I was told is done stays done, even after a crash, and a call that's refused changes nothing.
7. Only an operator can bring grain onto the books, or regrade or sell it, and a ticket in that operator's name records it.
8. Every receipt can be traced back to a weighed load, and no id is skipped or used twice.
9. No caller's transfers ever take more than 100,000 of the office's receipts, unless they already had before there was a limit.
10. While the office has room for a ticket and a receipt, my valid load is accepted, however many receipts I have.
11. The register adds up: going through a receipt's entries gives exactly its present weight, pledge, lender and version, unless it was closed before the register began.
12. An entry is never changed or removed, and every change to a receipt that I was told is done has its one entry, even after a kill.
13. Only the operators and the people that an entry names can see it.
14. Only an operator can void a load, and no load is voided twice.
15. A void takes off exactly what its load put on, and changes no other receipt.
16. Each name has exactly one token.
17. An entry's time is never before the clock's second when it was written, nor more than an hour after it.
18. With names of up to 64 bytes, 1 GB is enough for every valid call within the limits.

## Other rules that a user would notice
- An id in a path has one spelling, so `/receipts/01` is 404. `after` and `limit` may have leading zeros, but an empty or repeated one is `bad_field`.
- If a body repeats a name, the last value counts. A body that begins with a byte-order mark is `bad_json`. The content type isn't checked.
- A null in a field that can't be null is `bad_field`. Any string that isn't a caller's name, even an empty one, is `unknown_party`.
- An `idempotency-key` header is ignored. A GET route also answers HEAD.
- No CORS headers are sent, so a page on another site needs a proxy that adds them.
- If HOSTS is set, a host name that it doesn't list gets 421.
- PORT is 8080 and DATA is `data` if they aren't set. The service won't start without TOKENS, or if a token is listed twice, and a bad setting or a repeated name exits with 2. TOKENS may also be a JSON object that maps each token to a name, where R27 holds too. The service doesn't enforce a token's form, but logs a warning if one is under 16 bytes.
- Only the user that runs the service can read or write what it creates in DATA.
- The server library's own protections apply. A `stet-owner` header that names another caller gets 412. The library also reads its own optional variables, such as HOSTS and STET_MEMORY.
- A failure that the spec has no word for keeps its HTTP status, and is `server_error` or `bad_request` unless the library names it. A full disk is 507. After a 500, 503 or 504 the change may have been saved, and it's safe to send it again.
- Tickets, receipts and entries are read from the disk, so a read can get 503 if it's slow, or 500 if a file is damaged.
- The service starts and answers reads on a full disk, unless older data still needs its upgrade.
- Rule 10 takes room on the disk for granted, since entries have no limit.
- Openings are written in batches, so a large office's don't all have the same `at`.
