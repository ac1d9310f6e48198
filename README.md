# The Midnight Sticker Swap

An HTTP service for a collecting game. SPEC.md describes it, and NOTES.md has its rules.
