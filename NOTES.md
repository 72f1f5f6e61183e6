# Notes

## Open questions about the spec
- **Whose sample is a measurement?** A spring pulls on both of its ends, so a time that A reports to B counts as a sample for both. Otherwise a replica that only answers pings would never be placed.
- **Is "its damping fraction" one setting, or each endpoint's own?** Both: an endpoint may be given its own, and otherwise has the server's.
- **How can paging never skip or repeat while endpoints move?** A fixed order isn't enough, so every page of a lookup uses the positions that its first page used. Those are kept for five minutes after a round replaces them. A later page gets 410, and the client starts again.
- **Which labels are there?** The spec says "such as", so the operator declares them, each with a kind. A misspelled label in a visibility rule is then refused, where it could otherwise show too much.

## Rules that must always hold
1. A lookup never gives me an endpoint that fails my search.
2. My key never shows me an endpoint that its rule hides.
3. Results come nearest first, with ties by id, and paging never repeats or skips an endpoint.
4. In one round, an endpoint with fewer samples than the minimum moves at most its damping fraction of the full step.
5. An endpoint with no samples stays where it was placed.
6. Only my agent changes my endpoints or reports from them, and only the operator changes keys, rules and labels.
7. A round is applied whole and once, however many replicas run or crash.
