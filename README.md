# Turbine Log Follower

Gathers wind turbine logs into one archive. SPEC.md says what it has to do.
