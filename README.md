# pebbles

A Stet package that fills geological sections with whole symbols. SPEC.md has the brief.
