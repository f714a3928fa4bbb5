# One Day Across Three Screens
A personal server that merges window and activity reports from several computers into one account of your day. Helpers send it encrypted reports over UDP. You read project totals, unbroken stretches and interruptions on a line-based console, where you also make rules and corrections, and bill your hours.

## Try it
`stet build` writes the program to tmp/main. This is for bash, and needs jq and openssl.

```bash
export CONSOLE_TOKEN=$(openssl rand -hex 16) STET_KEY_LAPTOP=$(openssl rand -hex 16)
tmp/main serve --listen 127.0.0.1:7400 --console 7401 --data data &
sleep 1

# Play a helper: 20 minutes of code, a call, some news, and back to the code.
jq -nc '(now - 3600) as $start | range(0; 3000; 10) | {at: ($start + . | todate)} +
  if . < 1200 or . >= 2220 then {window: "acme/main.c - Editor", pulse: true}
  elif . < 1800 then {window: "Zoom", call: "Call with Sam"}
  else {window: "News - Browser", pulse: true} end' |
  tmp/main send --to 127.0.0.1:7400 --screen laptop

exec 3<>/dev/tcp/127.0.0.1/7401   # or use nc, and type
printf '%s\n' "AUTH $CONSOLE_TOKEN" 'RULE acme acme/' 'TOTALS yesterday today' \
  'INTERRUPTIONS yesterday today' QUIT >&3
cat <&3
kill $!
```

For real use, listen on an address that your computers can reach, and give the server one random key of 16 bytes or more for each screen, in `STET_KEY_` and its name in capitals. Each computer gets only its own key. Days follow the server's `TZ`. The console listens only on 127.0.0.1, so reach it by ssh.

## Helpers
A helper is a script of yours that looks at the desktop, piped into `send`. It writes a line of JSON, in UTF-8, every few seconds, and at least once a minute. Keep the computers' clocks in step.

| Field | Meaning |
|-|-|
| `at` | The time, in RFC 3339, to the second or the millisecond |
| `window` | The label of the window in front. Leave it out if the screen is locked. An empty one is a window with no title |
| `pulse` | `true` if you've used the keyboard or mouse since the last line |
| `call` | The label of the call that you're in, if any. One that's empty, or has only blanks and invisible characters, means no call |

No datagram has more than 1,200 bytes, since some networks drop larger ones. **A report's labels always arrive whole if together they take at most 700 bytes,** as JSON writes them, so a quote or a backslash counts twice. Up to about 50 more may fit, depending on the screen's name. If a report wouldn't fit, `send` replaces its longer label with "(too long)", and then the other if need be. On a tie, the window goes first. The report keeps its time and its pulse, and a call is still a call.

`send` repeats each batch until the server has it on disk, so a laptop can be offline for days. That backlog is only in memory, and is lost if `send` is stopped. A report that's over a minute ahead of the server's clock is refused as early, and is lost too, even if it's the server's clock that's wrong. src/wire.stet describes the datagrams.

## The console
Begin with `AUTH` and your token, which is the rest of that line, without the blanks around it. Blanks inside it count exactly. The server refuses to start, and exits with 2, if CONSOLE_TOKEN is over 2,043 bytes, isn't UTF-8, begins or ends with a space, or has a control character such as a tab.

A reply is `OK`, `OK #n` for something that you can undo, `OK n` followed by n lines, or `ERR word advice`. A DAY is `YYYY-MM-DD`, `today` (the default) or `yesterday`, and two make a range.

A TEXT matches any label that contains it, whatever the case, the invisible characters and the number of blanks in a row. `'`, `‘`, `’` and `ʼ` count as one character. So do `"`, `“`, `”` and `„`, and so do `-`, U+2010 to U+2015, and U+2212. One pair of single or double quotes around a whole TEXT is dropped.

**The first word after RULE or PRIVATE is always the project,** so `PRIVATE Dr Lee` marks only "Lee", and keeps `dr` as a project's name. Write `PRIVATE health Dr Lee`. A PROJECT is one word without quotes, and RULE, PRIVATE and FIX refuse one that begins with a quote of any of those forms, with `ERR name`. If an earlier version took such a name, it goes on working, and SHEET and BILL still take it.

**Matching forgives nothing further,** and a label that a mark misses is stored. `O'Brien` misses "OBrien" and "O´Brien", `Müller` misses "Muller", and any text misses a label whose letters your script has spoiled. Two kinds of mark from an earlier version need making again. One that has a curly quote or a long dash matches only that same form. And one that you put in quotes, as in `"Dr Lee"`, matches only labels that have the quotes too, as does such a rule.

| Command | What it does |
|-|-|
| `TOTALS [DAY [DAY]]` | Time per project, away and unknown |
| `SCREENS [DAY [DAY]]` | How long each screen had your attention |
| `STRETCHES [DAY [DAY]]` | Unbroken work of five minutes or more |
| `INTERRUPTIONS [DAY [DAY]]` | What ended each stretch on those days, and how long you took to return, even after midnight. A row says `not yet` while you have time to, and `not back` after four hours |
| `TIMELINE [DAY]` | Each window in turn, with its project and the reason |
| `UNSORTED [DAY [DAY]]` | The windows and calls that still need a rule, for just the time whose reason in TIMELINE is `unsorted`. That includes a call that went to `calls` because no project's rule matched it |
| `RULE PROJECT TEXT` | Those labels are for that project |
| `SHARED TEXT` | Those labels follow the surrounding work, as a terminal does |
| `REMOTE SCREEN TEXT` | That screen is a remote session, and those windows show it |
| `PRIVATE PROJECT TEXT` | Those labels are for that project, and are never stored. Earlier ones are erased, and TEXT isn't kept either. The reply is `OK #n erased k`, where k is how many different stored labels it hid |
| `FIX DAY FROM TO OWNER` | That time, as in `12:00 12:45`, is for a project, `away` or `unknown` |
| `RULES`, `FIXES [DAY [DAY]]` | List them |
| `SHEET PROJECT DAY DAY [MINUTES]` | What you'd bill, up to the present. It changes nothing |
| `BILL PROJECT DAY DAY [MINUTES]` | Records that sheet, without its `unsorted` row. The reply is `OK #n billed HOURS` |
| `BILLS [n]` | Your bills, oldest first, as `#n PROJECT DAY DAY MINUTES HOURS`, or one bill's rows as they were recorded |
| `UNDO n` | Removes a rule, a mark or a correction, or withdraws a bill as if you'd never made it |
| `HELP`, `QUIT` | |

## Memory
Every different label stays in memory. The limit is `STET_MEMORY`, as in `512M`, or else the container's or the machine's. Reports wait in `send` once what's stored takes 70% of that less 128 MB, or half of it if that's more. The rest is kept so that you can still read and bill any one day. With 512M, that holds even for a day on which three screens reported every second.

A request that needs more than there is gets `ERR memory`, and changes nothing. That can be UNSORTED for many days, or any request if an earlier version filled the memory. Ask for fewer days, or restart the server with a larger limit, which also lets reports in again.

## Sheets and bills
A bill covers all the days that you asked for, even empty ones, and its days, times and hours never change. Late reports, rules, marks and corrections still apply to those days, and the difference goes on the project's next sheet. After a bill for the week before, `SHEET acme 2026-03-09 2026-03-13` might give:

```
2026-03-02  changed  0:30:00   0.50   acme/db.c
2026-03-03  changed  -1:00:00  -1.00
2026-03-09  new      1:07:00   1.00   acme/main.c - Editor
total                0:37:00   0.50
unsorted             0:00:00
```

A sheet looks at the days that you ask for, and at every day that the project's bills cover. A day's unbilled time is what TOTALS now gives the project, less that day's exact times on its bills. Each day where that isn't zero has a row, with the exact time and the rounded hours. It's `changed` if a bill covers it, and otherwise `new`. The last row is what UNSORTED adds up to for the days that you asked for.

A day's row ends with a **reminder** of the work: the label that has the most of the project's seconds that day, in full, as TIMELINE writes it. Only calls count, and windows whose reason in TIMELINE is `rule`. So a window doesn't count where it just follows the surrounding work, or in corrected time, but a call that you corrected to the project does. A label's seconds add up across screens, windows and calls, and a tie goes to the one with the earliest counted second. Private labels add up as one, `(private)`. If no second counts, the row ends at its hours. A `changed` row's reminder is for the whole day, and a day gets no row for a new reminder alone.

`BILLS n` shows the reminders as they were when you billed, with one exception: **a label that you mark private later is erased from your bills too,** and they show `(private)` for it. A bill from a version before reminders has none.

MINUTES is the step for rounding: 6, 15, 30 or 60. It defaults to that of the project's latest bill, or else 15. **Rounding never piles up.** A row's hours are what's owed at that row, rounded to the nearest step, and a half goes to the greater number. What's owed is the exact time of this row, the rows above and the project's bills, less the hours of the rows above and those bills. After a change of step, what's owed before any row may not round to zero, and then gets a first row, `rounding`.

Since every covered day is worked out again, a sheet takes a little longer than TOTALS would for them all, which is a few seconds for each year. Reports and other consoles go on meanwhile. Making marks during any long request can make it start again, and a further mark then isn't confirmed until it has ended.

| Refusal | When |
|-|-|
| `ERR project` | No accepted RULE, PRIVATE or FIX has ever named it. `calls` always exists |
| `ERR open` | A BILL reaches today or later |
| `ERR empty` | A BILL has no day's row |
| `ERR full` | A BILL would be beyond 5,000 bills, or take its project past 3,660 covered days |
| `ERR later` | An UNDO is of a bill whose project has a later one |

## How a second is decided
The first of these that applies wins. Rules apply to past days too.
1. **Your latest correction** of that second.
2. **A call,** on any screen. It goes to its rule's project, or else to the project `calls`.
3. **The window on the screen that you touched last,** for three minutes after that touch. If it shows a remote session, the session's window counts in its place. A remote session's own pulses are ignored.
   - If its rules name one project, it goes to that.
   - Otherwise the nearest such clear work decides, within 15 minutes and not across a call or an absence. A shared window follows the work before it, or else after it. So does one whose rules name several projects, if that work is one of them, and otherwise its oldest rule wins. A window with no rule joins a project only as a detour of five minutes at most, with that project on both sides.
   - A second that you corrected to a project is clear work on it, whatever was reported, and one that you corrected to `away` or `unknown` is an absence. A call inside a correction is still a call.
   - What's left is `unknown`.
4. **`away`** if you locked that screen, or some computer is reporting and you've touched none. **`unknown`** if that screen, or every computer, has been silent for a minute.

## What's proved
Each point ends with where its proof stops. For all of them, reading your commands and printing the answers are only tested, and Stet's store and encryption are taken on trust.

**Your time**
- A period's totals add up to exactly its length, whatever was reported, so no second is dropped or counted twice. Finding where a local day begins and ends is only tested.
- A call on any screen takes the second. Of several calls, it's the one on the screen that you touched last, or else the first by screen name. Outside a call, the window on the screen that you touched last counts, and the second is `away` or `unknown` just when step 4 says so. A remote session's window counts only while that screen shows it, and then in place of the window that shows it. Getting each screen's latest report and touch, and recognizing the windows that show a session, are only tested.
- A window whose rules name one project goes to that project, and one whose rules name several goes to one of those. A call goes to its rule's project or to `calls`, and an absence goes to no project. Finding the rules that match a label is only tested.
- A window that follows the surrounding work gets the project of clear work within 15 minutes. Time that you corrected is clear work only on the project that you gave, outside a call, and once that time has passed. That the nearest work is used, that no call or absence is crossed, and that this step gets the right corrections and the present time, are only tested.
- UNSORTED counts each second whose reason is `unsorted` under that second's label, and counts no other. That each such second has a label is checked on every call. Giving a second its reason is only tested.
- A correction is stored for the time that you gave, no report changes it, and no command removes it but its own UNDO. Each corrected second goes to the owner in its highest-numbered correction. Storing its owner and numbering it are only tested.

**Stretches and interruptions**
- A stretch begins and ends with work on its project. It has no call, no glance elsewhere of over 30 seconds, and its glances never total more than a tenth of its work so far. It goes on for as long as those limits allow. Stretches don't overlap, and all work outside a call is within one. Joining several days, and picking the stretches that are long enough to list, are only tested.
- Each interruption is the end of a stretch of five minutes or more, and has the time that you were first back, if that was within four hours. Every such stretch that you came back to gets one. It says `not back` only once the four hours are over, and `not yet` for at most 90 seconds after that. Its cause, whether one that you never came back from is listed, looking at the days around those that you asked for, and picking your days' rows, are only tested.

**Sheets and bills**
- A sheet looks at just the days that you asked for and those that its project's bills cover. It has exactly each day's unbilled time, and says `changed` just for a covered day. Every row's hours are what's owed there, to the nearest step. Once it's billed, each of those days has been billed for exactly its time, and the project's billed hours in all are within half a step of its exact time. Handing the sheet the right bills, step and time for each day, the order of the rows, and the `unsorted` row are only tested.
- A day's reminder comes from that project's calls, or its windows whose reason is `rule`, and there's one if it had any. Unless it's private, no label has more of that time. A sheet puts each day's reminder on that day's row. Handing over the right day and project, ties, adding up private labels, and that a later mark hides a bill's reminder, are only tested.
- A BILL that's accepted stores one bill, for the days that you gave, and changes no report, label, rule, correction or other bill. No report changes a bill, and no command removes one but its own UNDO, and then only if its project has no later one. That the bill has the right project, step and sheet as of the moment that it's saved, the refusals, and that reports go on meanwhile, are only tested.

**Reports**
- A batch of reports is saved only if the key that was looked up for its screen opens it, and it changes no other screen's reports. That the key is that screen's own, so that one computer can't report as another, is only tested.
- A batch is confirmed only after it's saved. Each of its reports that's at most a minute ahead is then stored, unless its second already has one that's as late or later, and its pulse is kept either way. The receipt counts those that were too far ahead. Reading the clock, that a stored report has the right labels, and that the disk keeps it, are only tested.
- Two reports for one second of a screen merge to the same result however often they come, and in either order if their times differ.
- `send` loses no report in packing them into batches, and it moves on from a batch only once it has the server's receipt with that batch's id. That every line gets to the packing, that every packed batch is sent with all its reports, that it keeps trying until it's stopped, and that no two batches have the same id, are only tested.
- A report that's shortened to fit keeps its time and its pulse, and each of its labels is either whole or "(too long)", so no call is added or lost. Which labels are withheld, and that no datagram is over 1,200 bytes, are only tested.
- A blank call in a new report is stored as no call. Telling which calls are blank, and dropping those that an earlier version stored, are only tested.

**Privacy**
- A mark's text is found wherever it is in a label. What's kept of a report doesn't depend on a private label's words, but only on the oldest mark that covers it, and on whether it's a blank call. Making and storing a mark from your line, forgiving case, punctuation and invisible characters, picking the oldest mark, and that no refusal or log line quotes a private text, are only tested.
- PRIVATE is confirmed only after the erasing is over. Erasing goes through the stored labels for every mark that's waiting, hides just those that the mark covers, and only then has the files rewritten. That a new mark is put among those waiting, counting the labels to go through, the count in the reply, the project that an erased label goes to, and that the rewritten files have no trace, are only tested.
- The console runs no command until the token check has passed, and nothing else runs one. `send` writes no file. Reading the token from your line, and that other users can't read the server's files, are only tested.

Five rules are proved of every change to the store. They're also checked on each one, which isn't saved if one is broken:
1. A stored report gives way only to a later one in its second, and never loses its pulse.
2. A correction is never rewritten.
3. No newly stored label matches a private mark.
4. No new rule has a private text.
5. A bill is never rewritten.

The rest is only tested. Whole periods are compared with a slow model, with their reports shuffled and repeated, and so are stretches and interruptions, from reports to printed rows, and sheets, bills and their reminders. Simulated crashes and disk faults test that confirmed writes survive and that erasing resumes. The scripts in test/ run the built program, which is the only test of reading a day with memory full, and of long requests while you make marks. slow/busiest_day.py and slow/marked_sheet.py do those at full size. slow/year.py loads a year of 7.9 million reports, which took 300 MB of disk and 5 to 13 seconds to total or to bill. slow/decade.py bills 3,660 days and makes 5,000 bills.

The encryption and the table on disk come from parts of Stet that it calls experimental.
