# Cause Before Effect

Merges logs from machines whose clocks disagree into one timeline. SPEC.md has the brief.
