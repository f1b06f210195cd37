# Audiences on Loan

An HTTP service that lends customer lists to advertising partners under each customer's consent.
SPEC.md describes it, and NOTES.md has the rules that must always hold.
