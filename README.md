# Query Cost Allowance

A rate limiter that prices nested data requests by their shape before they run.
