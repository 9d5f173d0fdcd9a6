# Notes

## Open questions about the spec
- **Should one caller be able to use up the office's receipts?** Each transfer takes a new id, even one to oneself, and closed receipts count toward the 1,000,000. So a holder of a few kilograms can use them all in minutes, and every load and transfer then gets `limit_reached` for good. A holder can also block someone's loads by sending them 10,000 receipts of 1 kg, until they withdraw or pass one on. The spec allows both, so they stay. A quota for each caller, or a least weight for a transfer, would need a change to it.
- **Which address does the service listen on?** The spec gives a port, and allows no variable for a host. Tokens travel in plain HTTP, so it listens on 127.0.0.1 alone, and callers on other machines need a proxy in front.
- **Who frees a pledge whose lender has been dropped from TOKENS?** By R9 and R16 nobody can, so that grain stays in place until the name is put back. Whoever is later given a dropped name also gets its receipts and pledges.
- **May callers learn about receipts that they can't see from the other rules?** R8 hides a receipt, but ids show how many there are, `GET /stock` shows each load's and withdrawal's weight to someone who watches it, and a transfer's `limit_reached` shows that `to` has 10,000 open receipts. The spec asks for all three, so they stay.
- **Will a page on another site call the service?** The server library takes no token from such a page's POST if it has a cookie and a content type of plain text or a form. So that gets 401, even though the spec would accept it. Sending `content-type: application/json`, or no cookie, works. The setting that lifts this needs the module server/origins, which isn't part of this copy of Stet.
- **Should a guesser or a huge path get 401 too?** The spec puts 401 first, but the server library's 429 and 414 (below) come before it. They hold off abuse and refuse no valid call, so they stay.

## Rules that must always hold
1. The grain that my receipt promises is in the warehouse, at my grade or better.
2. Grain that's pledged to me stays on its receipt until I release it.
3. Nobody but me can pledge, transfer or withdraw my grain, and only my lender and the operators can see my receipt.
4. A load is credited once, at its exact dried weight, and a request that I repeat never acts twice.
5. The books add up: the stock is what came in less what went out, and what's outstanding is what the receipts say.
6. What I was told is done stays done, even after a crash, and a call that's refused changes nothing.
7. Only an operator can bring grain onto the books, or regrade or sell it, and a ticket in that operator's name records it.
8. Every receipt can be traced back to a weighed load, and no id is skipped or used twice.
9. No caller's transfers ever take more than 100,000 of the office's receipts, unless they already had before there was a limit.
10. While the office has room for a ticket and a receipt, my valid load is accepted, however many receipts I have.

## Other rules that a user would notice
- An id in a path has one spelling, so `/receipts/01` is 404. `after` and `limit` may have leading zeros, but an empty or repeated one is `bad_field`.
- If a body repeats a name, the last value counts. A body that begins with a byte-order mark is `bad_json`. The content type isn't checked.
- A null in a field that can't be null is `bad_field`. Any string that isn't a caller's name, even an empty one, is `unknown_party`.
- An `idempotency-key` header is ignored. A GET route also answers HEAD.
- No CORS headers are sent, so a page on another site needs a proxy that adds them.
- The service answers to any host name. If HOSTS is set, a name that it doesn't list gets 421.
- PORT is 8080 and DATA is `data` if they aren't set. The service won't start without TOKENS, or if a token is listed twice. It doesn't enforce a token's form, but logs a warning if one is under 16 bytes.
- The first start on data from before the limit on transfers counts them, and needs a little room on the disk. Earlier releases refuse data that has the counts.
- Only the user that runs the service can read or write what it creates in DATA.
- The server library's own protections apply. A path of over 4,096 bytes gets 414, a `stet-owner` header that names another caller gets 412, and a public address that keeps sending wrong tokens of under 16 bytes gets 429 in place of 401. The library also reads its own optional variables, such as HOSTS and STET_MEMORY.
- A failure that the spec has no word for keeps its HTTP status, and is `server_error` or `bad_request` unless the library names it. A full disk is 507. After a 500, 503 or 504 the change may have been saved, and it's safe to send it again.
