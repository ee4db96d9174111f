# segue
Writes the playout files for an overnight radio stream. SPEC.md has the brief.
