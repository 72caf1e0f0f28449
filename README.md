# Compression Spring Designer

Chooses the wire, coil count and mean diameter of a compression spring. SPEC.md has the brief, and
NOTES.md has the rules.
