# citesweep

Finds every citation of a renumbered section in a code of laws. SPEC.md describes it.
