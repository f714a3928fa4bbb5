# Notes

## Open questions
SPEC.md is a short brief, so these are our answers, and the owner may want others.
- **Is silence time away?** We say no. A second is `away` only if some computer was reporting and she wasn't at it. If none was, as when they all sleep, it's `unknown`.
- **Can a remote session count by itself?** We say no, apart from its calls, because it may look busy with nobody there. Work done in it from a device with no helper needs a correction.
- **What about a label that was stored before she marked it private?** It's erased from the data folder before the mark is confirmed. Backups that she made earlier aren't reached.
- **Who writes the helpers?** This program has the half that seals and sends reports. Asking the desktop for its front window differs on each system, and is left to a script of hers.

## Rules that must always hold
1. Every second of my day belongs to exactly one project, to time away or to unknown.
2. A remote session and the window that shows it never count twice.
3. What I corrected stays as I said, whatever reports arrive later.
4. A label that I marked private is never stored.
5. A report that the server confirmed isn't lost, and it makes no difference how late, how often or in what order reports arrive.
6. Only my helpers can report, and only I can read or correct my day.
