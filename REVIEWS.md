# Reviews

## 2027-01-09, at 9c7ee7b
I found one bug. Everything below was seen in the built program.

### Bug: once memory is full, she can't read or bill any day
**Input.** Start the server with `TZ=UTC STET_MEMORY=512M`, as on a small machine, and give it `RULE acme acme`. Then send titles that never repeat, until `send` says "no receipt yet", which takes about three minutes:

```bash
jq -nc 'range(1767225600; 1798761600; 5) |
  {at: todate, window: ("acme \(.) " + "x" * 900), pulse: true}' |
  tmp/main send --to 127.0.0.1:7400 --screen laptop
```

Now ask for `TOTALS 2026-01-02`. The long titles only make it quicker. With 256M, titles of about 75 bytes with a clock in them, for ten hours a day, did the same after seven months of reports.

**Right answer.** `OK 1` and `24:00:00 acme`. NOTES.md says: "Once memory is full, reports wait in `send`, and the console still works."

**What it did.** It reset the connection, with no reply and no ERR, and logged "task stopped: Memory". So did TIMELINE, SCREENS, STRETCHES, INTERRUPTIONS, UNSORTED, SHEET and BILL for that day, and TOTALS for a day with no reports. It was the same after a restart. RULES, FIXES and BILLS still answered, as did RULE, FIX, PRIVATE and UNDO at 256M. Her data is still there, and TOTALS is right if the server is given more memory. When I filled 1G or 2G in the same way, only TIMELINE failed.

### For the owner to decide
These follow README.md or NOTES.md, but could hurt. The worst comes first.
1. **A mark that matches too much can't be taken back.** `PRIVATE health " HIV "` loses its blanks, and so erased "acme/archive.c". After UNDO, that billed hour was still health's, acme's sheet had `changed -1:00:00`, and the bill's reminder was `(private)`. Nothing shows what a mark would erase beforehand.
2. **A mark that misses is accepted, and the label is stored.** `O'Brien` missed "O´Brien", `Müller` missed "MULLER", and `«Dr Lee»` missed "Dr Lee". `PRIVATE "my health" oncology` made the project `"my`, and missed "Oncology". Each reply was `OK #n erased 0`, as for a good mark made in advance.
3. **A call left open in a remote session is billed.** One that stayed open from 09:00 to midnight, with no pulse and the laptop locked, gave `new 15:00:00 15.00`.
4. **REMOTE takes away the days that she sat at that computer.** After a bill for 8 hours at the desktop, `REMOTE desktop remote desktop` gave `changed -8:00:00 -8.00`. UNDO is the way back.
5. **`send` can lose reports for good.** SIGTERM or Ctrl-C dropped an hour's backlog, and no line said so. A report 90 seconds ahead of the server was dropped, with a warning.
6. **An odd title costs its time.** A title cut in the middle of an emoji, which JSON writes as `\ud83d`, makes the whole line "not a report". An hour of those was `unknown`, though each line also had a pulse and a call. A title of over 1,000 bytes becomes "(too long)", which its rule doesn't match.
7. **Order matters for two reports with the same time.** If a helper writes whole seconds, a window and a lock in one second gave a minute of `acme` or of `away`, whichever came first.

### What else I tried
- **A model of my own,** on 54 random histories of three screens around two midnights, in eight time zones, most of them as the clocks change. They had shuffled, late and repeated reports, rules, marks, corrections and kills. Every TIMELINE, SHEET, reminder and stored bill agreed. INTERRUPTIONS gave the same rows day by day as for the range.
- **Text:** every default-ignorable character inside a private word, cased letters in each case and decomposed, control characters, a 30 MB line, the first and last years, and a console line cut short.
- **The store:** a journal and a table that were cut or damaged, a folder that was linked or replaced in use, two servers on one folder, data from two earlier builds, and SIGTERM or a kill during BILL and PRIVATE. A journal that's cut short loses its end, with a line in the log. No private label was left in any file.
- **Load:** 300,000 datagrams from a stranger, a backlog of 230,000 reports through two kills, and a year with 2.6 million labels. That year took 8 s to bill, and no report waited over 0.02 s. With 998 marks, erasing 6,000 labels of 300 bytes took 26 s.

Two things look odd, and do no harm. TIMELINE splits a correction into like rows where the time under it changes between away and unknown. And INTERRUPTIONS lists a glance that's still going on as `not yet`, and drops the row if she's back within 30 seconds.

## 2027-01-09, a second review, at aa1c95f
I found two bugs, and neither loses data. The code hasn't changed since the review above, so its bug is still open. Everything below was seen in the built program.

### Bug 1: making marks can fail a long SHEET, BILL or TOTALS on another console
**Input.** Start the server with `TZ=UTC`. Give it `RULE acme acme`, the 999 rules `RULE other client 1 report` to `RULE other client 999 report`, and this year of reports, which takes about a minute:

```bash
jq -nc 'range(1767225600; 1798761600; 5) | select(. % 86400 < 36000) | {at: todate,
  window: "acme - htop - load \(.) - user@workstation: ~/src - Terminal", pulse: true}' |
  tmp/main send --to 127.0.0.1:7400 --screen laptop
```

The rules and the clock in the title only make a sheet slow, about 20 s. Keep a helper reporting the present every 2 seconds. Ask one console for `SHEET acme 2026-01-01 2026-12-31`. A second later, make four marks in a row on another, such as `PRIVATE health clinic1`, which needn't match anything. Repeat that with new marks. The second of my four rounds failed.

**Right answer.** The sheet, with `total 3655:34:35 3655.50`, as in the other rounds. README.md says that "other consoles go on meanwhile", and NOTES.md that a bill has whatever was ruled while it was being worked out.

**What it did.** After 17 s, the sheet got `ERR down the store failed, and a change may or may not have been saved`, though the disk was sound and SHEET changes nothing. The log had "saved rows weren't read in time". One of the marks took 13 s, where the others took 3. Asking again worked.

On copies of one data folder, with a year from three screens and 1,000 rules, two marks failed a BILL or a SHEET four times out of four. The failed BILL stored nothing. With 30 rules, TOTALS, UNSORTED, SHEET and BILL all failed when they were asked for together. I never saw it with one mark, or in a request of under 15 s.

### Bug 2: the server takes a token with blanks in it, and then nobody can sign in
**Input.** Start it with `CONSOLE_TOKEN='correct horse battery staple'`, and send `AUTH correct horse battery staple`.

**Right answer.** `OK`, or else a refusal to start, as for an empty token. README.md says "Begin with `AUTH` and your token", and puts no limit on the token.

**What it did.** It printed `ready`, logged nothing about the token, and replied `ERR auth begin with AUTH and your token`. Quotes around the token didn't help.

### For the owner to decide
These follow README.md or NOTES.md, but could hurt. The worst comes first. For the networks, I put a relay on loopback that delays or drops datagrams.
1. **One long title can hold up all of a screen's later reports.** A title of 1,000 bytes with a short call made a datagram of 1,578 bytes, which is more than one packet. On a network that drops fragments, nothing after it arrived, and `send` said only to check the address and the key. With packets of 1,280 bytes, as on some VPNs, a title of 850 bytes did it. Restarting `send` would lose the backlog.
2. **REMOTE accepts a screen that has no key and has never reported.** After `REMOTE clod remote desktop`, `cloud` was still a screen like any other. Its pulses gave acme 7:48:56, with no viewer open, and took 48 minutes of her hour on the laptop.
3. **A helper that reports less often takes time from the screen that she moved to.** A pulse counts as a touch at the time of its line. The laptop reported once a minute, and she touched it just after 00:00:00. She touched the desktop at 00:00:10, and read there. The three minutes from 00:01:00 went to the laptop's project.
4. **A second rule for the same text doesn't replace the first.** After `RULE acme slack` and `RULE chat slack`, both accepted, an hour of Slack was still acme's, and wasn't in UNSORTED. She has to UNDO the first.
5. **A backlog is slow on a distant or poor network,** and is only in memory meanwhile. Eight hours of reports took 0.3 s on loopback, 87 s with a round trip of 100 ms, and 240 s if 2% of the datagrams were lost too. With a round trip of 5.2 s, it didn't get past its first batch.

### What else I tried
- **A model of my own** for STRETCHES, INTERRUPTIONS, SCREENS, UNSORTED and TOTALS, worked out from TIMELINE by the words of NOTES.md. It ran on 60 random histories across midnight, with lengths at the limits of 30 seconds, a minute, five minutes and four hours. All 3,274 rows agreed.
- **A full or failing disk,** in 20 runs in which strace failed the server's writes, syncs, opens, truncations or removals, once or for a while. Nothing that was confirmed was lost, and no confirmed mark left its label in a file. The server recovered by itself, and a mark that was saved but got `ERR down` was erased by the time of the check after a restart.
- **The network:** lost, repeated and damaged datagrams, stale receipts, IPv6, and a server that's reached at its second address. The totals were right.
- **The console:** 20,000 random lines, 200 silent connections, 200 wrong tokens, a client that never reads, one that hangs up during BILL or PRIVATE, and the same mark from two consoles at once.
- **Input and settings:** every Unicode character in a title, other ways to write a time, a leap second, a misspelled `TZ`, a `TZ` that's a rule, and a day that a zone skipped.
- **Load:** a sheet of 70 s over three years, also while a backlog of 200,000 reports came in, twelve TOTALS of a year at once, and a mark that erased 2.6 million labels in 26 s.

Three things look odd, and do little harm. Where the clocks skip midnight, as in Cairo on 2026-04-24, `FIX … 00:00 24:00` gets `ERR time`. A pulse takes the time of its second's last report, so it can beat a later touch elsewhere in that second. And with 999 marks, erasing 5,000 labels kept a report waiting for 10 s.
