# Reviews

## 2027-01-09, at 9c7ee7b
I found one bug. Everything below was seen in the built program.

### Bug: once memory is full, she can't read or bill any day
**Input.** Start the server with `TZ=UTC STET_MEMORY=512M`, as on a small machine, and give it `RULE acme acme`. Then send titles that never repeat, until `send` says "no receipt yet", which takes about three minutes:

```bash
jq -nc 'range(1767225600; 1798761600; 5) |
  {at: todate, window: ("acme \(.) " + "x" * 900), pulse: true}' |
  tmp/main send --to 127.0.0.1:7400 --screen laptop
```

Now ask for `TOTALS 2026-01-02`. The long titles only make it quicker. With 256M, titles of about 75 bytes with a clock in them, for ten hours a day, did the same after seven months of reports.

**Right answer.** `OK 1` and `24:00:00 acme`. NOTES.md says: "Once memory is full, reports wait in `send`, and the console still works."

**What it did.** It reset the connection, with no reply and no ERR, and logged "task stopped: Memory". So did TIMELINE, SCREENS, STRETCHES, INTERRUPTIONS, UNSORTED, SHEET and BILL for that day, and TOTALS for a day with no reports. It was the same after a restart. RULES, FIXES and BILLS still answered, as did RULE, FIX, PRIVATE and UNDO at 256M. Her data is still there, and TOTALS is right if the server is given more memory. When I filled 1G or 2G in the same way, only TIMELINE failed.

### For the owner to decide
These follow README.md or NOTES.md, but could hurt. The worst comes first.
1. **A mark that matches too much can't be taken back.** `PRIVATE health " HIV "` loses its blanks, and so erased "acme/archive.c". After UNDO, that billed hour was still health's, acme's sheet had `changed -1:00:00`, and the bill's reminder was `(private)`. Nothing shows what a mark would erase beforehand.
2. **A mark that misses is accepted, and the label is stored.** `O'Brien` missed "O´Brien", `Müller` missed "MULLER", and `«Dr Lee»` missed "Dr Lee". `PRIVATE "my health" oncology` made the project `"my`, and missed "Oncology". Each reply was `OK #n erased 0`, as for a good mark made in advance.
3. **A call left open in a remote session is billed.** One that stayed open from 09:00 to midnight, with no pulse and the laptop locked, gave `new 15:00:00 15.00`.
4. **REMOTE takes away the days that she sat at that computer.** After a bill for 8 hours at the desktop, `REMOTE desktop remote desktop` gave `changed -8:00:00 -8.00`. UNDO is the way back.
5. **`send` can lose reports for good.** SIGTERM or Ctrl-C dropped an hour's backlog, and no line said so. A report 90 seconds ahead of the server was dropped, with a warning.
6. **An odd title costs its time.** A title cut in the middle of an emoji, which JSON writes as `\ud83d`, makes the whole line "not a report". An hour of those was `unknown`, though each line also had a pulse and a call. A title of over 1,000 bytes becomes "(too long)", which its rule doesn't match.
7. **Order matters for two reports with the same time.** If a helper writes whole seconds, a window and a lock in one second gave a minute of `acme` or of `away`, whichever came first.

### What else I tried
- **A model of my own,** on 54 random histories of three screens around two midnights, in eight time zones, most of them as the clocks change. They had shuffled, late and repeated reports, rules, marks, corrections and kills. Every TIMELINE, SHEET, reminder and stored bill agreed. INTERRUPTIONS gave the same rows day by day as for the range.
- **Text:** every default-ignorable character inside a private word, cased letters in each case and decomposed, control characters, a 30 MB line, the first and last years, and a console line cut short.
- **The store:** a journal and a table that were cut or damaged, a folder that was linked or replaced in use, two servers on one folder, data from two earlier builds, and SIGTERM or a kill during BILL and PRIVATE. A journal that's cut short loses its end, with a line in the log. No private label was left in any file.
- **Load:** 300,000 datagrams from a stranger, a backlog of 230,000 reports through two kills, and a year with 2.6 million labels. That year took 8 s to bill, and no report waited over 0.02 s. With 998 marks, erasing 6,000 labels of 300 bytes took 26 s.

Two things look odd, and do no harm. TIMELINE splits a correction into like rows where the time under it changes between away and unknown. And INTERRUPTIONS lists a glance that's still going on as `not yet`, and drops the row if she's back within 30 seconds.
