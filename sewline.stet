// Simulates a sewing line whose operators walk back to take over one another's bundles.
