# Notes

## Rules that must always hold
1. The grain that my receipt promises is in the warehouse, at my grade or better.
2. Grain that's pledged to me stays on its receipt until I release it.
3. Nobody but me can pledge, transfer or withdraw my grain.
4. Apart from the operators, only its holder and its lender can see a receipt, and only the people that it names can see an entry.
5. A load is credited once, at its exact dried weight, and a request that I repeat never acts twice.
6. The books add up: the stock is what came in less what went out, and what's outstanding is what the receipts say.
7. What I was told is done stays done, even after a crash, and a call that's refused changes nothing.
8. Only an operator can bring grain onto the books, or regrade or sell it, and a ticket in that operator's name records it.
9. Only an operator can void a load, and only once. The void takes off exactly what the load put on, and changes no other receipt.
10. Every receipt can be traced back to a weighed load, and no id is skipped or used twice.
11. Every change to a receipt has its one entry, which is never changed or removed, even by a kill. Going through a receipt's entries gives exactly its present weight, pledge, lender and version, unless it was closed before the register began.
12. An entry's time is never before the clock's second when it was written, nor more than an hour after it.
13. No caller's transfers ever take more than 100,000 of the office's receipts, unless they already had before there was a limit.
14. While the office has room for a ticket and a receipt, and the disk isn't full, my valid load is accepted, however many receipts I have.
15. With names of up to 64 bytes, 1 GB is enough for every valid call within the limits.
16. Each name has exactly one token.

## Other rules that a user would notice
### Requests
- An id in a path has one spelling, so `/receipts/01` is 404.
- `GET /receipts` treats leading zeros, and an empty or repeated parameter, as `GET /entries` does.
- If a body repeats a name, the last value counts. A body that begins with a byte-order mark is `bad_json`. The content type isn't checked.
- A null in a field that can't be null is `bad_field`. Any string that isn't a caller's name, even an empty one, is `unknown_party`.
- A GET route also answers HEAD.
- An `idempotency-key` header is ignored, and a `stet-owner` header that names another caller gets 412.
- No CORS headers are sent, so a page on another site needs a proxy that adds them.

### Failures
- A failure that the spec has no word for keeps its HTTP status, and is `server_error` or `bad_request` unless the server library names it.
- After a 500, 503 or 504 the change may have been saved, and it's safe to send it again.
- A read of tickets, receipts or entries gets 503 if the disk is slow, or 500 if a file is damaged.
- The service starts and answers reads on a full disk, unless older data still needs its upgrade.

### Starting the service
- PORT is 8080 and DATA is `data` if they aren't set.
- The service won't start without TOKENS, or if a token is listed twice. A bad setting or a repeated name exits with 2.
- TOKENS may also be a JSON object that maps each token to a name, where R27 holds too.
- A token's form isn't enforced, but one of under 16 bytes logs a warning.
- The server library's own protections and optional variables apply. For example, if HOSTS is set, a host name that it doesn't list gets 421.
- Only the user that runs the service can read or write what it creates in DATA.
- Openings are written in batches, so a large office's don't all have the same `at`.
