# Grain Warehouse Receipt Office

An HTTP service that turns weighed loads of grain into receipts, which farmers transfer, pledge to lenders and redeem. SPEC.md gives its routes and rules.
