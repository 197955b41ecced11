# Synthetic Depot Floors

`depot` generates warehouse floors for testing robot traffic control. SPEC.md describes it.
