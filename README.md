# baselines

Keeps the approved configuration baselines of each pump controller model, and matches each device to
its nearest one. SPEC.md describes it.
