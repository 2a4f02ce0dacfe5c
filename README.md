# Steno Outline Lookup

A local UDP server that looks up steno outlines. SPEC.md says what it's for.
