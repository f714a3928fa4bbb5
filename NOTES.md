# Notes

## Open questions
None.

## Rules that must always hold
1. Every second of my day belongs to exactly one project, to time away or to unknown.
2. A remote session and the window that shows it never count twice.
3. What I corrected stays as I said, whatever reports arrive later.
4. A label that I marked private is never stored, whichever form its punctuation has. README.md lists the forms, and the limits of marks from an earlier version.
5. A report that the server confirmed isn't lost, and it makes no difference how late, how often or in what order reports arrive.
6. Only my helpers can report, and only I can read or correct my day.
7. A blank call gives the same answers as no call, in every command, even if an earlier version stored it. The one limit is under Earlier versions.
8. UNSORTED adds up to exactly the time that TIMELINE calls `unsorted`.
9. A window in time that I corrected never decides another window's project.
10. `not back` means that four hours passed without my return.
11. No time is billed twice or lost. Just after a BILL, that project's bills add up exactly to what TOTALS gives it on the days that they cover, and their hours are within half that bill's step of it.
12. A bill's days, times and hours never change, whatever is reported, ruled or corrected later.
13. Reports go on being confirmed while a long sheet or bill is worked out. The one limit is under Bills and long requests.
14. A sheet's reminder always comes from time that is that project's, on that row's day.
15. No label holds up another report.
16. If the server starts, its token signs me in, and nothing else does.
17. A signed-in request never fails just because reports have filled the memory or I'm making marks, unless it says `ERR memory`. It has then changed nothing.

## Other rules
These are the rules that neither SPEC.md nor README.md gives.

### Reports
- No report is too old.
- Of one screen's reports in one second, the latest counts, along with any pulse. If two have the very same time and disagree, the first to arrive stays.
- `send` replaces a label in another encoding with "(not UTF-8)". Of two labels that don't fit, the longer is the one that takes more bytes in JSON, once its invisible characters and extra blanks are dropped.
- `send` says so if it skips a malformed line, or if a report is refused as early, and then exits with 1 at the end. If its input fails, it first sends all that it had read.
- `send` holds up to 200,000 reports, and then her script has to wait.

### Her day
- Screens' names break a tie between touches.
- A remote session doesn't count by itself, apart from its calls, so work done in it from a device with no helper needs a correction. The viewer of a session that's locked or silent is a window like any other, and so is a viewer inside a session.
- A correction lies within one day, and may end at 24:00. In the hour that comes twice, a time needs its offset, as in 02:30+01:00.
- Today is counted up to the present second. A correction may be for the future, and shows as that time passes. Until then it steers nothing, and nor does a window that a fast clock has already reported for that time.
- A call in time that she corrected to a project leaves the total as it is. But it cuts the stretch and is listed in INTERRUPTIONS, even if it's reported later.
- An interruption's cause is the first thing before her return that is a call or lasts over 30 seconds, apart from work on that project. Failing that, it's whatever came next.
- She has returned when a stretch of a minute on the same project begins, within four hours. So a row says `not yet` for about a minute longer, if work that she began in time may turn out to be a return. If the cause was time away or unknown, nothing is listed until she has returned, since her work may just be over.
- STRETCHES sees only the days that were asked for, so ask for two to see across midnight. INTERRUPTIONS also sees the day before and the day after, up to the present.
- Rows with the same time in TOTALS, SCREENS and UNSORTED are in the order of their bytes. RULES lists the rules, and then the marks.

### Texts, rules and marks
- Accents count, but i, ı, I and İ are one letter, so that Turkish matches in either case. Every character that Unicode calls default-ignorable is invisible, and a text with nothing else is refused, in quotes or not.
- The quotes around a text may be of different forms, as in „this“, and blanks just inside them are dropped too. A text that has to begin and end with a quote needs a second pair, which RULES doesn't show.
- Projects' names are always stored, in lower case. One that begins with a quote gets `ERR name` whatever else is wrong with the line, even if that project exists. Invisible characters before the quote make no difference.
- A rule can't contain a private text, so whichever of the two comes second is refused.
- A mark beats every rule, REMOTE included. The oldest mark beats the others, so the count in PRIVATE's reply leaves out the labels that an older one covers.
- Undoing a mark leaves past time with its project, and `(private)` on any bill.
- TIMELINE shows private labels that follow each other on one screen, for one project, as one row, even if they were stored before their mark.
- Erasing doesn't reach backups that she made earlier. A mark keeps its text's length and a salted hash, so someone with the data folder could test a guess at it.

### Bills and long requests
- A request answers as of one moment, which for a BILL is when it's saved. To get there it may start again: any request if erasing cuts its read short, and a BILL for the days that were reported, ruled or corrected meanwhile. From then until it ends, marks aren't confirmed. Each time that a BILL finds days changed, it may work out one more of them while reports wait, so that no stream of late reports puts it off for good. A request whose reads fail five times, as on a bad disk, gets `ERR down`.
- Of several reasons to refuse a SHEET or a BILL, one in the line itself comes first, and then `project`, `open`, `empty` and `full`, in that order. A SHEET isn't limited by the covered days, and shows its `rounding` row even with no day's row.
- A bill keeps dates. If the server's time zone changes, the time that moves to another date shows on the next sheet like any other change.
- A withdrawn bill's number isn't used again.

### Limits
- There's room for 1,000 rules, 1,000 marks and 50,000 corrections. A request covers up to 366 days, or 31 for STRETCHES and INTERRUPTIONS.
- A console line has up to 2,048 bytes, which include the blanks around a token. Only ASCII blanks are dropped there, so a no-break space is part of the token.
- Once memory is full, all reports wait in `send`, even those whose labels are stored already. A title with a clock in it made 2.6 million labels in a year, which took 400 MB.
- Memory that other requests are using counts against a request, so one that got `ERR memory` may work when asked alone. A mark that was saved never gets it: its erasing waits for memory instead.

### Earlier versions
- An earlier mark matches every form of its apostrophes, its quotes or its dashes if it has all of that kind plain, and erases those labels at the first start. An earlier rule matches every form, whichever it has, and if it then has a private text, the mark beats it but RULES still shows it. If an earlier mark had nothing to see, a blank call that it hid counts as a call, and only a correction gives that time to another owner.
