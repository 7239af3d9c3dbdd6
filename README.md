# copyfit

Finds the best wordings of an advertisement that fit its space. SPEC.md has the brief.
