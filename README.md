# One Day Across Three Screens
A personal server that merges window and activity reports from several computers into one account of your day. Helpers send it encrypted reports over UDP. You read project totals, unbroken stretches and interruptions on a line-based console, where you also make rules and corrections, and bill your hours.

## Try it
`stet build` writes the program to tmp/main. This is for bash, and needs jq and openssl.

```bash
export CONSOLE_TOKEN=$(openssl rand -hex 16) STET_KEY_LAPTOP=$(openssl rand -hex 16)
tmp/main serve --listen 127.0.0.1:7400 --console 7401 --data data &
sleep 1

# Play a helper: 20 minutes of code, a call, some news, and back to the code.
jq -nc '(now - 3600) as $start | range(0; 3000; 10) | {at: ($start + . | todate)} +
  if . < 1200 or . >= 2220 then {window: "acme/main.c - Editor", pulse: true}
  elif . < 1800 then {window: "Zoom", call: "Call with Sam"}
  else {window: "News - Browser", pulse: true} end' |
  tmp/main send --to 127.0.0.1:7400 --screen laptop

exec 3<>/dev/tcp/127.0.0.1/7401   # or use nc, and type
printf '%s\n' "AUTH $CONSOLE_TOKEN" 'RULE acme acme/' 'TOTALS yesterday today' \
  'INTERRUPTIONS yesterday today' QUIT >&3
cat <&3
kill $!
```

For real use, listen on an address that your computers can reach, and give the server one random key of 16 bytes or more for each screen, in `STET_KEY_` and its name in capitals. Each computer gets only its own key. Days follow the server's `TZ`. The console listens only on 127.0.0.1, so reach it by ssh.

## Helpers
A helper is a script of yours that looks at the desktop, piped into `send`. It writes a line of JSON, in UTF-8, every few seconds, and at least once a minute. Keep the computers' clocks in step.

| Field | Meaning |
|-|-|
| `at` | The time, in RFC 3339, to the second or the millisecond |
| `window` | The label of the window in front. Leave it out if the screen is locked. An empty one is a window with no title |
| `pulse` | `true` if you've used the keyboard or mouse since the last line |
| `call` | The label of the call that you're in, if any. One that's empty, or has only blanks and invisible characters, means no call |

`send` repeats each batch until the server has it on disk, so a laptop can be offline for days. That backlog is only in memory, and is lost if `send` is stopped. A report that's over a minute ahead of the server's clock is refused as early, and is lost too, even if it's the server's clock that's wrong. src/wire.stet describes the datagrams.

## The console
Begin with `AUTH` and your token. A reply is `OK`, `OK #n` for something that you can undo, `OK n` followed by n lines, or `ERR word advice`. A DAY is `YYYY-MM-DD`, `today` (the default) or `yesterday`, and two make a range.

A TEXT matches any label that contains it, whatever the case, the invisible characters and the number of blanks in a row. `'`, `‘`, `’` and `ʼ` count as one character. So do `"`, `“`, `”` and `„`, and so do `-`, U+2010 to U+2015, and U+2212. One pair of single or double quotes around a whole TEXT is dropped.

**Matching forgives nothing further,** and a label that a mark misses is stored. `O'Brien` misses "OBrien" and "O´Brien", `Müller` misses "Muller", and any text misses a label whose letters your script has spoiled. Two kinds of mark from an earlier version need making again. One that has a curly quote or a long dash matches only that same form. And one that you put in quotes, as in `"Dr Lee"`, matches only labels that have the quotes too, as does such a rule.

| Command | What it does |
|-|-|
| `TOTALS [DAY [DAY]]` | Time per project, away and unknown |
| `SCREENS [DAY [DAY]]` | How long each screen had your attention |
| `STRETCHES [DAY [DAY]]` | Unbroken work of five minutes or more |
| `INTERRUPTIONS [DAY [DAY]]` | What ended each stretch on those days, and how long you took to return, even after midnight. A row says `not yet` while you have time to, and `not back` after four hours |
| `TIMELINE [DAY]` | Each window in turn, with its project and the reason |
| `UNSORTED [DAY [DAY]]` | The windows and calls that still need a rule, for just the time whose reason in TIMELINE is `unsorted`. That includes a call that went to `calls` because no project's rule matched it |
| `RULE PROJECT TEXT` | Those labels are for that project |
| `SHARED TEXT` | Those labels follow the surrounding work, as a terminal does |
| `REMOTE SCREEN TEXT` | That screen is a remote session, and those windows show it |
| `PRIVATE PROJECT TEXT` | Those labels are for that project, and are never stored. Earlier ones are erased, and TEXT isn't kept either. The reply is `OK #n erased k`, where k is how many different stored labels it hid |
| `FIX DAY FROM TO OWNER` | That time, as in `12:00 12:45`, is for a project, `away` or `unknown` |
| `RULES`, `FIXES [DAY [DAY]]` | List them |
| `SHEET PROJECT DAY DAY [MINUTES]` | What you'd bill, up to the present. It changes nothing |
| `BILL PROJECT DAY DAY [MINUTES]` | Records that sheet, without its `unsorted` row. The reply is `OK #n billed HOURS` |
| `BILLS [n]` | Your bills, oldest first, as `#n PROJECT DAY DAY MINUTES HOURS`, or one bill's rows as they were recorded |
| `UNDO n` | Removes a rule, a mark or a correction, or withdraws a bill as if you'd never made it |
| `HELP`, `QUIT` | |

## Sheets and bills
A bill covers all the days that you asked for, even empty ones, and its days, times and hours never change. Late reports, rules, marks and corrections still apply to those days, and the difference goes on the project's next sheet. After a bill for the week before, `SHEET acme 2026-03-09 2026-03-13` might give:

```
2026-03-02  changed  0:30:00   0.50   acme/db.c
2026-03-03  changed  -1:00:00  -1.00
2026-03-09  new      1:07:00   1.00   acme/main.c - Editor
total                0:37:00   0.50
unsorted             0:00:00
```

A sheet looks at the days that you ask for, and at every day that the project's bills cover. A day's unbilled time is what TOTALS now gives the project, less that day's exact times on its bills. Each day where that isn't zero has a row, with the exact time and the rounded hours. It's `changed` if a bill covers it, and otherwise `new`. The last row is what UNSORTED adds up to for the days that you asked for.

A day's row ends with a **reminder** of the work: the label that has the most of the project's seconds that day, in full, as TIMELINE writes it. Only calls count, and windows whose reason in TIMELINE is `rule`. So a window doesn't count where it just follows the surrounding work, or in corrected time, but a call that you corrected to the project does. A label's seconds add up across screens, windows and calls, and a tie goes to the one with the earliest counted second. Private labels add up as one, `(private)`. If no second counts, the row ends at its hours. A `changed` row's reminder is for the whole day, and a day gets no row for a new reminder alone.

`BILLS n` shows the reminders as they were when you billed, with one exception: **a label that you mark private later is erased from your bills too,** and they show `(private)` for it. A bill from a version before reminders has none.

MINUTES is the step for rounding: 6, 15, 30 or 60. It defaults to that of the project's latest bill, or else 15. **Rounding never piles up.** A row's hours are what's owed at that row, rounded to the nearest step, and a half goes to the greater number. What's owed is the exact time of this row, the rows above and the project's bills, less the hours of the rows above and those bills. After a change of step, what's owed before any row may not round to zero, and then gets a first row, `rounding`.

Since every covered day is worked out again, a sheet takes a little longer than TOTALS would for them all, which is a few seconds for each year. Reports and other consoles go on meanwhile.

| Refusal | When |
|-|-|
| `ERR project` | No accepted RULE, PRIVATE or FIX has ever named it. `calls` always exists |
| `ERR open` | A BILL reaches today or later |
| `ERR empty` | A BILL has no day's row |
| `ERR full` | A BILL would be beyond 5,000 bills, or take its project past 3,660 covered days |
| `ERR later` | An UNDO is of a bill whose project has a later one |

## How a second is decided
The first of these that applies wins. Rules apply to past days too.
1. **Your latest correction** of that second.
2. **A call,** on any screen. It goes to its rule's project, or else to the project `calls`.
3. **The window on the screen that you touched last,** for three minutes after that touch. If it shows a remote session, the session's window counts in its place. A remote session's own pulses are ignored.
   - If its rules name one project, it goes to that.
   - Otherwise the nearest such clear work decides, within 15 minutes and not across a call or an absence. A shared window follows the work before it, or else after it. So does one whose rules name several projects, if that work is one of them, and otherwise its oldest rule wins. A window with no rule joins a project only as a detour of five minutes at most, with that project on both sides.
   - A second that you corrected to a project is clear work on it, whatever was reported, and one that you corrected to `away` or `unknown` is an absence. A call inside a correction is still a call.
   - What's left is `unknown`.
4. **`away`** if you locked that screen, or some computer is reporting and you've touched none. **`unknown`** if that screen, or every computer, has been silent for a minute.

## What's proved
Each point ends with where its proof stops. The proofs take Stet's store and encryption on trust.

**Your time**
- A period's totals add up to exactly its length, whatever was reported, so no second is dropped or counted twice. Finding the bounds of a local day and printing the totals are only tested.
- Any screen's current call takes the second: the one on the screen that you touched last, or else the first. Outside a call, the window on the screen that you touched last has to count, and the second is `away` or `unknown` just when step 4 says so. A remote session's window counts only while that screen shows it, and then in place of its viewer. These are about the choice for one second. Feeding it the reports, and recognizing viewers, are only tested.
- A window whose rules name one project goes to that, and the surrounding work never picks a project other than those that they name. A call goes to its rule's project or to `calls`, and an absence to none. The surrounding work only gives a window the project of clear work within 15 minutes. In time that you corrected, that's only ever the project that you gave, outside a call and once that time has passed. Matching the rules, feeding in the corrections and the present, and that the nearest work is used and no call or absence is crossed, are only tested.
- In adding up a worked-out day for UNSORTED, each second whose reason is `unsorted` is counted under its own label, and no other second is. That each such second has a label is checked on every call. Giving a second its reason, and printing UNSORTED and TIMELINE, are only tested.
- A correction is stored for the time that you gave, no report changes it, and no command removes it but its own UNDO. In a worked-out day, each corrected second has the owner that its highest-numbered correction gave it. Reading the FIX line, storing its owner and numbering it are only tested.

**Stretches and interruptions**
- A stretch begins and ends with work on its project. It has no call, no glance of over 30 seconds, and no more glances than a tenth of its work so far, and it doesn't end until one of those makes it. Stretches don't overlap, and no work is left out of them all. Joining several days, picking the long ones and printing them are only tested.
- Each interruption is the end of a stretch of five minutes or more, and has the time that you were first back, or none if you weren't within four hours. A row says `not back` only if more than four hours after it are in view, and `not yet` only until 90 seconds past them. Every such stretch that you came back to is listed. Its cause, whether one that you never came back from is listed, which days are in view, and the printing are only tested.

**Sheets and bills**
- Given a project's bills and its time on each day, a sheet has just each day's unbilled time, and says `changed` just for a covered day. With it as one more bill, each of those days is billed for exactly its time, and the hours of all the bills are within half a step of their exact times. Every row's hours are what's owed there, to the nearest step. The days to look at are just those that are covered or asked for. Getting each day's time, that it's still current when the bill is saved, the order of the rows, the `unsorted` row and the printing are only tested.
- Given a worked-out day, its reminder is the label of a second that is that project's, in a call or in a window whose reason is `rule`, and there's one if any second is. Unless it's private, no label has more such seconds. Given each day's reminder, a sheet puts it on that day's row. Handing over the right day and project, ties, adding up private labels, that a bill saves the current reminder and a later mark hides it, and the printing are only tested.
- A BILL that's accepted stores one bill, for the days that you gave, and changes no report, label, rule, correction or other bill. No report changes a bill, and no command removes one but its own UNDO, and then only if its project has no later one. That the stored bill has the right project, step and sheet, the refusals, and that reports go on meanwhile, are only tested.

**Reports**
- A batch is saved only if its screen's key unsealed it, and confirmed only after its save has returned. Each of its reports that's at most a minute ahead is then in the store, unless its second has one that's as late or later, and its pulse is there either way. The receipt counts the others, and no other screen's reports change. Reading the clock, that a stored report has the right labels, and that the disk keeps it, are only tested.
- Two reports for one second of a screen merge to the same result however often they come, and in either order if their times differ.
- `send` loses no report in packing them into batches, skips no batch, and moves on from one only once it has unsealed a receipt with that batch's id. Getting the lines as far as the packing, that it keeps trying until it's stopped, and that no two batches have the same id, are only tested.
- A blank call in a new report is stored as no call. Telling which calls are blank, and dropping those that an earlier version stored, are only tested.

**Privacy**
- A mark's text is found wherever it is in a label. What's kept of a report is the same for any two labels whose oldest mark is the same, unless one is a blank call. Making a mark from your line, folding case and punctuation, dropping invisible characters, picking the oldest mark, and that no refusal or log line quotes a private text, are only tested.
- PRIVATE is confirmed only after the erasing has returned. That goes through every waiting mark and every id up to the count of labels, hides just the labels that the mark covers, and only then has the files rewritten. That count, the one in the reply, the project that an erased label goes to, and that the rewritten files have no trace, are only tested.
- The console runs no command until the token check has passed, and nothing else runs one. `send` writes no file. The modes of the server's files are only tested.

Five rules are proved of every change to the store. They're also checked on each one, which isn't saved if one is broken:
1. A stored report gives way only to a later one in its second, and never loses its pulse.
2. A correction is never rewritten.
3. No newly stored label matches a private mark.
4. No new rule has a private text.
5. A bill is never rewritten.

The rest is only tested. Whole periods are compared with a slow model, with their reports shuffled and repeated, and so are stretches and interruptions, from reports to printed rows, and sheets, bills and their reminders. Simulated crashes and disk faults test that confirmed writes survive and that erasing resumes. The scripts in test/ run the built program, and slow/year.py loads a year of 7.9 million reports, which took 300 MB of disk and 5 to 13 seconds to total or to bill. slow/decade.py bills 3,660 days and makes 5,000 bills.

The encryption and the table on disk come from parts of Stet that it calls experimental.
