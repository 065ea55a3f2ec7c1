# stage

A Stet package that sizes a gallery of equal tiles to fill a window. SPEC.md describes it.
