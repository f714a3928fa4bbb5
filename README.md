# One Day Across Three Screens
A personal server that merges window and activity reports from several computers into one account of your day. SPEC.md describes it, and NOTES.md has its rules.
