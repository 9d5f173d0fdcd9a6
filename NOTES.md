# Notes

## Open questions about the spec
- **Which address does the service listen on?** The spec gives a port, and allows no variable for a host. Tokens travel in plain HTTP, so it listens on 127.0.0.1 alone, and callers on other machines need a proxy in front.
- **Who frees a pledge whose lender has been dropped from TOKENS?** By R9 and R16 nobody can, so that grain stays in place until the name is put back. Whoever is later given a dropped name also gets its receipts and pledges.

## Rules that must always hold
1. The grain that my receipt promises is in the warehouse, at my grade or better.
2. Grain that's pledged to me stays on its receipt until I release it.
3. Nobody but me can pledge, transfer or withdraw my grain, and only my lender and the operators can see my receipt.
4. A load is credited once, at its exact dried weight, and a request that I repeat never acts twice.
5. The books add up: the stock is what came in less what went out, and what's outstanding is what the receipts say.
6. What I was told is done stays done, even after a crash, and a call that's refused changes nothing.
