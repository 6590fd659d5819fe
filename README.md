# Walkover Cattle Weights

An HTTP service that turns the readings of walkover weighing platforms into growth curves. SPEC.md describes it.
