# Latency Coordinate Registry

An HTTP service on Postgres that finds the nearest endpoints by predicted latency. SPEC.md describes it.
