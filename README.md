# scenery

A package that draws characters into a painted isometric background, behind its pillars, arches and doors. SPEC.md has the brief.
