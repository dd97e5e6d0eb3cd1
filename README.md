# Advancement Hotchpot Ledger

An HTTP service that records estates, and the lifetime gifts that are brought back into them. SPEC.md describes it.
