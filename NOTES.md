# Notes

## Open questions
None.

## Rules that must always hold
1. Every second of my day belongs to exactly one project, to time away or to unknown.
2. A remote session and the window that shows it never count twice.
3. What I corrected stays as I said, whatever reports arrive later.
4. A label that I marked private is never stored, whichever form its punctuation has. README.md lists the forms, and the limit for marks from an earlier version.
5. A report that the server confirmed isn't lost, and it makes no difference how late, how often or in what order reports arrive.
6. Only my helpers can report, and only I can read or correct my day.
7. A blank call gives the same answers as no call, in every command, even if an earlier version stored it. The one limit is under Other rules.
8. UNSORTED adds up to exactly the time that TIMELINE calls `unsorted`.
9. A window in time that I corrected never decides another window's project.
10. `not back` means that four hours passed without my return.
11. No time is billed twice or lost. Just after a BILL, that project's bills add up exactly to what TOTALS gives it on the days that they cover, and their hours are within half that bill's step of it.
12. A bill's days, times and hours never change, whatever is reported, ruled or corrected later.
13. Reports go on being confirmed while a long sheet or bill is worked out. The one limit is under Other rules.
14. A sheet's reminder always comes from time that is that project's, on that row's day.
15. No label holds up another report.
16. If the server starts, its token signs me in, and nothing else does.
17. A signed-in request never fails just because reports have filled the memory or I'm making marks, unless it says `ERR memory`. It has then changed nothing.

## Other rules
- Silence isn't time away. A second is `away` only if some computer was reporting and she wasn't at it. If none was, as when they all sleep, it's `unknown`.
- A remote session doesn't count by itself, apart from its calls, because it may look busy with nobody there. Work done in it from a device with no helper needs a correction.
- The viewer of a remote session that's locked or silent is a window like any other. So is a viewer inside a remote session, since only the first is seen through. A computer can't be remote on some days and sat at on others.
- A correction says whose time it was, and doesn't deny that there was a call. A call in time that she gave to a project leaves the total as it is, but cuts the stretch and is listed in INTERRUPTIONS, even if it's reported later.
- A label that was stored before she marked it private is erased from the data folder before the mark is confirmed. Backups that she made earlier aren't reached.
- This program has the half of a helper that seals and sends reports. Asking the desktop for its front window differs on each system, and is left to a script of hers.
- Today is counted up to the present second. A correction may be for the future, and shows as that time passes. Until then it steers nothing, and nor does a window that a fast clock has already reported for that time.
- A report that's over a minute ahead of the server's clock is refused, and `send` says so and drops it. No report is too old.
- Of one screen's reports in one second, the latest counts, along with any pulse. If two have the very same time and disagree, the first to arrive stays.
- Of several calls at once, the one on the screen that she touched last counts, or else the first by screen name. Names also break a tie between touches.
- A stretch survives glances elsewhere of up to 30 seconds each, while they total at most a tenth of its work so far. Any call ends it, even one about the same project.
- An interruption is the end of a stretch of five minutes or more. Its cause is the first thing before her return that is a call or lasts over 30 seconds, apart from work on that project, or failing that whatever came next.
- She has returned when a stretch of a minute on the same project begins, within four hours. If the cause was time away or unknown, nothing is listed until she has, since her work may just be over.
- A row still says `not yet` for about a minute after the four hours, if work that she began within them may turn out to be a return.
- STRETCHES sees only the days that were asked for, so ask for two to see across midnight. INTERRUPTIONS lists those that begin on them, and also sees the day before and the day after, up to the present.
- A private mark beats every rule, REMOTE included, and the oldest mark beats the others. Undoing one brings no label back, and leaves past time with its project.
- The count in PRIVATE's reply leaves out the labels that an older mark covers.
- TIMELINE shows private labels that follow each other on one screen, for one project, as one row, even if they were stored before their mark.
- A rule can't contain a private text, so whichever of the two comes second is refused. Project names are always stored, in lower case.
- A mark keeps its text's length and a salted hash, so someone with the data folder could test a guess at it.
- Labels are compared without invisible characters, and with each run of blanks as one space. Accents count, but i, ı, I and İ are one letter, so that Turkish matches in either case.
- Every character that Unicode calls default-ignorable is invisible, such as an emoji's selector. A text with nothing else is refused, in quotes or not.
- The quotes around a text may be of different forms, as in „this“, and blanks just inside them are dropped too. A text that has to begin and end with a quote needs a second pair, which RULES doesn't show.
- A project that begins with a quote gets `ERR name` whatever else is wrong with the line, even if an earlier version made that project. Invisible characters before the quote make no difference.
- A rule or a mark from an earlier version, whose own text has ı, İ or a character such as that selector, matches only labels that have the same one. Making it again mends that.
- A mark from an earlier version matches every form of its apostrophes, its quotes or its dashes if it has all of that kind plain, and erases those labels at the first start. An earlier rule matches every form, whichever it has.
- An earlier rule stays, and RULES shows it, even if it has a private text with other punctuation. The mark beats it.
- If an earlier version took a mark with nothing to see, and hid a blank call under it, that still counts as a call. Only a correction gives that time to another owner.
- Of two labels that don't fit in a datagram, the longer is the one that takes more bytes in JSON, once its invisible characters and extra blanks are dropped. The server still takes labels of 1,000 bytes from an earlier `send`.
- `send` replaces a label in another encoding with "(not UTF-8)". It skips a malformed line, and then exits with 1 at the end, as it does if a report was refused. If its input fails, it first sends all that it had read.
- `send` holds up to 200,000 reports, and then her script has to wait. It saves none, since it can't tell which labels are private, so its backlog doesn't survive a restart.
- A correction lies within one day, and may end at 24:00. In the hour that comes twice, a time needs its offset, as in 02:30+01:00.
- A bill is of the moment that it's saved, so it has whatever was reported, ruled or corrected while it was being worked out. Those days are worked out again, so BILL takes longer while a backlog for them is coming in, and starts over if a rule changes.
- If erasing cuts a long request short, the request starts again, and answers as of then. Later marks aren't confirmed until it has ended, and nor are marks during a BILL that has had to try again. A request whose reads fail five times, as on a bad disk, gets `ERR down`.
- If a helper never stops sending late reports for those days, BILL ends up working out the changed ones while reports wait: one more day for each time that it has had to try again.
- A sheet shows its `rounding` row even if it has no day's row, though that can't be billed by itself.
- A bill's reminders stay as they were when she billed, with one exception, since rule 4 outranks that. If she later marks the label private, the bill shows `(private)` in its place, even after the mark is undone.
- For a reminder, all of a project's private labels are one label, `(private)`, whichever mark hid them and when. Counting them apart would tell something of their words.
- A bill keeps dates. If the server's time zone changes, the time that moves to another date shows on the next sheet like any other change.
- A withdrawn bill's number isn't used again. Its days are no longer covered, unless another bill covers them, and the default step goes back to that of the bill before.
- Of several reasons to refuse a SHEET or a BILL, one in the line itself comes first, and then `project`, `open`, `empty` and `full`, in that order. The 3,660 covered days don't limit a SHEET.
- Only ASCII blanks are dropped from around a token, so a no-break space there is part of it. They count toward the line's 2,048 bytes.
- There's room for 1,000 rules, 1,000 marks, 50,000 corrections and 5,000 bills, and a project's bills may cover 3,660 days. A request covers up to 366 days, or 31 for STRETCHES and INTERRUPTIONS. A console line has up to 2,048 bytes.
- Every different label is kept in memory for good. A title with a clock in it made 2.6 million in a year, which took 400 MB. Once memory is full, all reports wait in `send`, even those whose labels are stored already.
- Memory that other requests are using counts against a request, so one that got `ERR memory` may work when asked alone. A mark that was saved never gets it: its erasing waits for memory instead.
