# Driving penalty points

A library, with a small command, that tracks license points and bans. SPEC.md describes it, and
NOTES.md lists its rules.
