# One Day Across Three Screens
You work on a laptop, a desktop and a remote session, and each of them claims that you worked all day. This program merges their reports into one account, in which every second belongs to one project, to time away, or to unknown. From that account you can see where your day went, what interrupted you, and how many hours to bill.

It has three parts.
- A **helper** runs on each computer, or **screen**. It reports the title of the window in front, which is called a **label**, and whether you're typing or in a call.
- The **server** runs on a machine of your own. It takes the reports, which come encrypted over UDP, and stores them.
- The **console** is a line-based connection to the server. There you read your day, make rules and corrections, mark labels as private, and bill your hours.

[Try it](#try-it) goes from reports to a timesheet. After it come the [reference](#reference), and [what's proved and what's only tested](#whats-proved-and-whats-only-tested).

## Try it
Run `stet build`, which writes the program to tmp/main. Then run these three steps in one bash shell. They need openssl.

First, start a server. It needs a token for you, and a key for each screen.

```bash
export CONSOLE_TOKEN=$(openssl rand -hex 16)
export STET_KEY_LAPTOP=$(openssl rand -hex 16) STET_KEY_DESKTOP=$(openssl rand -hex 16)
TZ=UTC tmp/main serve --listen 127.0.0.1:7400 --console 7401 --data "$(mktemp -d)" &>server.log &
```

Next, play two helpers for the hour from 09:00. The laptop has your code in front for the whole hour. At 09:20 you take a call on the desktop, and then you read the news there until 09:37.

```bash
report() {  # Takes a screen, what it sees, and the minutes in which it sees that.
  for minute in "${@:3}"; do
    echo "{\"at\": \"2026-03-02T09:$minute:00Z\", $2}"
  done | tmp/main send --to 127.0.0.1:7400 --screen "$1"
}

report laptop  '"window": "acme/main.c - Editor", "pulse": true' {00..19} {37..59}
report laptop  '"window": "acme/main.c - Editor"' {20..36}
report desktop '"window": "Zoom", "call": "Call with Sam"' {20..29}
report desktop '"window": "News - Browser", "pulse": true' {30..36}
```

Last, sign in to the console. Make a rule that gives your code to the project `acme`, and ask for the day's totals, its interruptions and a timesheet.

```bash
exec 3<>/dev/tcp/127.0.0.1/7401
cat >&3 <<END
AUTH $CONSOLE_TOKEN
RULE acme acme/
TOTALS 2026-03-02
INTERRUPTIONS 2026-03-02
SHEET acme 2026-03-02 2026-03-06
QUIT
END
cat <&3
kill $!
```

It prints one reply for each of those lines.

```text
OK
OK #1
OK 3
23:07:00  unknown
0:43:00   acme
0:10:00   calls
OK 1
2026-03-02 09:20:00  acme  by a call (calls)  for 0:10:00  back after 0:17:00
OK 3
2026-03-02  new  0:43:00  0.75  acme/main.c - Editor
total            0:43:00  0.75
unsorted         0:17:00
OK
```

Although the laptop showed your code for an hour, acme gets just the 43 minutes that you spent on it. The call lasted 10 minutes, but it took you 17 to get back to work. The sheet rounds your time to 0.75 hours, and says that 17 minutes, the call and the news, have no rule yet. `BILL` in place of `SHEET` would record those hours as billed.

## Reference

### The server
`serve` takes reports at the address after `--listen`, so give it one that your computers can reach. The console listens only on 127.0.0.1, so reach it by ssh. The data goes in the folder after `--data`, or else in `data`.

| Variable | What it holds |
|-|-|
| `STET_KEY_LAPTOP`, and so on | Each screen has a random key of 16 bytes or more, under its name in capitals. Give each computer only its own. |
| `CONSOLE_TOKEN` | This signs you in. The server refuses to start, and exits with 2, if it's over 2,043 bytes, isn't UTF-8, begins or ends with a space, or has a control character such as a tab. |
| `TZ` | Days begin and end in this time zone. |
| `STET_MEMORY` | This limits the server's [memory](#memory), as in `512M`. The default is the container's limit or the machine's. |

### Helpers
A helper is a script of yours that looks at the desktop, piped into `send`. It writes a line of JSON, in UTF-8, every few seconds, and at least once a minute.

| Field | Meaning |
|-|-|
| `at` | The time, in RFC 3339, to the second or the millisecond. |
| `window` | The label of the window in front. Leave it out if the screen is locked. An empty one is a window with no title. |
| `pulse` | `true` if you've used the keyboard or mouse since the last line. |
| `call` | The label of the call that you're in, if any. One that's empty, or has only blanks and invisible characters, means no call. |

`send` repeats each batch of reports until the server has it on disk, so a laptop can be offline for days. That backlog is only in memory, and is lost if `send` is stopped. src/wire.stet describes the datagrams.

Keep the computers' clocks in step. A report that's over a minute ahead of the server's clock is refused and lost, even if it's the server's clock that's wrong.

No datagram has more than 1,200 bytes, since some networks drop larger ones. A report's labels always arrive whole if together they take at most 700 bytes in JSON, where a quote or a backslash counts twice. Up to about 50 more may fit, depending on the screen's name.

If a report wouldn't fit, `send` replaces its longer label with "(too long)", and then the other if need be. On a tie, the window goes first. The report keeps its time and its pulse, and a call is still a call.

### The console
Begin with `AUTH` and your token. The token is the rest of that line, without the blanks around it, and blanks inside it count exactly.

A reply is `OK`, or `OK #n` for something that you can undo, or `OK n` followed by n lines. A refusal is `ERR`, a word and some advice.

| Command | What it does |
|-|-|
| `TOTALS [DAY [DAY]]` | Lists the time of each project, `away` and `unknown`. |
| `SCREENS [DAY [DAY]]` | Lists how long each screen had your attention. |
| `STRETCHES [DAY [DAY]]` | Lists your unbroken work of five minutes or more. |
| `INTERRUPTIONS [DAY [DAY]]` | Lists what ended each stretch on those days, and how long you took to return, even after midnight. A row says `not yet` while you still have time to, and `not back` after four hours. |
| `TIMELINE [DAY]` | Lists each window in turn, with its project and the reason. |
| `UNSORTED [DAY [DAY]]` | Lists the windows and calls that still need a rule, for just the time whose reason in TIMELINE is `unsorted`. That includes a call that went to `calls` because no project's rule matched it. |
| `RULE PROJECT TEXT` | Gives the labels that match TEXT to that project. |
| `SHARED TEXT` | Has those labels follow the surrounding work, as a terminal should. |
| `REMOTE SCREEN TEXT` | Says that this screen is a remote session, and that those windows show it. |
| `PRIVATE PROJECT TEXT` | Makes a [mark](#private-labels), which gives those labels to that project and never stores them. |
| `FIX DAY FROM TO OWNER` | Makes a correction, which gives that time, as in `12:00 12:45`, to a project, `away` or `unknown`. |
| `RULES`, `FIXES [DAY [DAY]]` | List your rules and marks, or your corrections. |
| `SHEET PROJECT DAY DAY [MINUTES]` | Shows what you'd bill, up to the present, and changes nothing. |
| `BILL PROJECT DAY DAY [MINUTES]` | Records that sheet, without its `unsorted` row. The reply is `OK #n billed HOURS`. |
| `BILLS [n]` | Lists your bills, oldest first, as `#n PROJECT DAY DAY MINUTES HOURS`, or shows one bill's rows as they were recorded. |
| `UNDO n` | Removes a rule, a mark or a correction, or withdraws a bill as if you'd never made it. |
| `HELP`, `QUIT` | List the commands, or hang up. |

A DAY is `YYYY-MM-DD`, `yesterday` or `today`, which is the default. Two of them make a range.

A PROJECT is one word without quotes. RULE, PRIVATE and FIX refuse one that begins with any form of quote, with `ERR name`.

### How a text matches
A TEXT matches any label that contains it, whatever the case, the invisible characters and the number of blanks in a row. One pair of single or double quotes around a whole TEXT is dropped. Each of these groups counts as one character:
- `'`, `‘`, `’` and `ʼ`
- `"`, `“`, `”` and `„`
- `-`, U+2010 to U+2015, and U+2212

Matching forgives nothing further. `O'Brien` misses "OBrien" and "O´Brien", and `Müller` misses "Muller". Any text misses a label whose letters your script has spoiled.

### Private labels
A label that a mark matches is never stored, and neither is the mark's TEXT. Labels that were stored before the mark are erased. The reply is `OK #n erased k`, where k is how many different stored labels the mark hid. A label that the mark misses is stored like any other.

**The first word after PRIVATE or RULE is always the project.** So `PRIVATE Dr Lee` marks only "Lee", and keeps `dr` as a project's name. Write `PRIVATE health Dr Lee`.

### How a second is decided
The first of these steps that applies decides the second. Rules apply to past days too.
1. Your latest **correction** of that second wins.
2. A **call** on any screen goes to its rule's project, or else to the project `calls`.
3. The **window** on the screen that you touched last counts, for three minutes after that touch. If it shows a remote session, the session's window counts in its place. A remote session's own pulses are ignored.
4. The second is **`away`** if you locked that screen, or if some computer is reporting and you've touched none. It's **`unknown`** if that screen, or every computer, has been silent for a minute.

A window whose rules name one project is **clear work**, and goes to that project. Any other window looks to the nearest clear work, within 15 minutes and not across a call or an absence.
- A shared window follows the work before it, or else the work after it.
- A window whose rules name several projects does the same, if that work is on one of them. Otherwise its oldest rule wins.
- A window with no rule joins a project only as a detour of five minutes at most, with that project on both sides.
- A window that none of this settles is `unknown`.

A second that you corrected to a project is clear work on it, whatever was reported. One that you corrected to `away` or `unknown` is an absence. A call inside a correction is still a call.

### Stretches and interruptions
A stretch is unbroken work on one project. It survives glances elsewhere of up to 30 seconds each, while they total at most a tenth of its work so far. Any call ends it, even one about the same project. An interruption is the end of a stretch of five minutes or more.

### Sheets and bills
A bill covers all the days that you asked for, even empty ones. Its days, times and hours never change. Late reports, rules, marks and corrections still apply to those days, and the difference goes on the project's next sheet. After a bill for the week before, `SHEET acme 2026-03-09 2026-03-13` might give these rows.

```
2026-03-02  changed  0:30:00   0.50   acme/db.c
2026-03-03  changed  -1:00:00  -1.00
2026-03-09  new      1:07:00   1.00   acme/main.c - Editor
total                0:37:00   0.50
unsorted             0:00:00
```

A sheet looks at the days that you ask for, and at every day that the project's bills cover. A day's unbilled time is what TOTALS now gives the project, less that day's exact times on its bills. Each day where that isn't zero has a row, with the exact time and the rounded hours. The row says `changed` if a bill covers the day, and otherwise `new`. The last row is what UNSORTED adds up to for the days that you asked for.

**Rounding.** MINUTES is the step, which is 6, 15, 30 or 60. It defaults to that of the project's latest bill, or else to 15. Rounding never piles up, because a row's hours are all that's owed at that row, to the nearest step. A half goes to the greater number.

What's owed is the exact time of this row, the rows above and the project's bills, less the hours of the rows above and those bills. After a change of step, what's owed before any row may not round to zero. It then gets a first row, `rounding`.

**Reminders.** A day's row ends with the label that has the most of the project's seconds that day, in full, as TIMELINE writes it.
- Only calls count, and windows whose reason in TIMELINE is `rule`. So a window doesn't count in corrected time, or where it just follows the surrounding work. A call that you corrected to the project does count.
- A label's seconds add up across screens, windows and calls. A tie goes to the label with the earliest counted second.
- Private labels add up as one, `(private)`.
- If no second counts, the row ends at its hours.
- A `changed` row's reminder is for the whole day, and a day gets no row for a new reminder alone.
- `BILLS n` shows the reminders as they were when you billed. But a label that you mark private later is erased from your bills too, and they show `(private)` for it.

**Speed.** Every covered day is worked out again, so a sheet takes a little longer than TOTALS would for them all. That's a few seconds for each year, and reports and other consoles go on meanwhile. Making marks during any long request can make it start again, and a further mark then isn't confirmed until it has ended.

| Refusal | When you get it |
|-|-|
| `ERR project` | No accepted RULE, PRIVATE or FIX has ever named that project. `calls` always exists. |
| `ERR open` | A BILL reaches today or later. |
| `ERR empty` | A BILL has no day's row. |
| `ERR full` | A BILL would be beyond 5,000 bills, or take its project past 3,660 covered days. |
| `ERR later` | An UNDO is of a bill whose project has a later one. |

### Memory
Every different label stays in memory. Reports wait in `send` once what's stored takes 70% of the limit less 128 MB, or half of the limit if that's more. The rest is kept so that you can still read and bill any one day. With 512M, that holds even for a day on which three screens reported every second.

A request that needs more memory than there is gets `ERR memory`, and changes nothing. UNSORTED for many days can be such a request. Ask for fewer days, or restart the server with a larger `STET_MEMORY`, which also lets reports in again.

### Limits to know
- A mark's text loses the blanks at its ends, so `" HIV "` matches "archive", and what a mark erased by mistake can't be brought back, even by UNDO.
- A call that's left open in a remote session counts, and is billed, even while every other screen is locked.
- REMOTE applies to past days too, even those on which you sat at that computer, and it takes a misspelled screen without a warning.
- A second rule for one text doesn't replace the first, so UNDO the first.
- A pulse counts at the time of its line, so a helper that reports seldom can take time from the screen that you moved to.
- A title with half an emoji, which JSON writes as in `\ud83d`, makes its whole line no report.
- A backlog is slow on a distant network, since each batch waits for its receipt, and erasing is slow with hundreds of marks, which can keep reports and commands waiting.
- Where the clocks skip midnight, FIX refuses 00:00 on that day, so begin at the day's first time, such as 01:00.

NOTES.md has the finer rules, and the most that the server holds of each thing.

### Earlier versions
The server opens the data of every earlier version. It also takes reports from an earlier `send`, whose labels may have 1,000 bytes.

Make these marks and rules again, since they miss labels that new ones match:
- An earlier mark that has a curly quote or a long dash matches only that same form.
- An earlier mark or rule that you put in quotes, as in `"Dr Lee"`, matches only labels that have the quotes too.
- An earlier mark or rule whose text has ı, İ or an invisible character such as an emoji's selector may match only labels that have the same one.

These need nothing from you:
- A blank call that an earlier version stored is no call.
- A project whose name begins with a quote goes on working, and SHEET and BILL still take it.
- A bill from before there were reminders has none.

If an earlier version filled the memory, any request may get `ERR memory` until you raise the limit. NOTES.md has the finer points of earlier marks and rules.

## What's proved and what's only tested
Stet's prover has shown that each sentence on the left holds for every input. The right has where that proof stops. Reading your commands and printing the answers are only tested throughout. Stet's store and encryption are taken on trust, and Stet calls the encryption and the table on disk experimental.

### Your time
| Proved | Only tested |
|-|-|
| A period's totals add up to exactly its length, whatever was reported. So no second is dropped or counted twice. | A local day begins and ends at the right second. |
| A call on any screen takes the second. Of several calls, it's the one on the screen that you touched last, or else the first by screen name. | The right report and touch are taken as each screen's latest. |
| Outside a call, the window on the screen that you touched last counts. The second is `away` or `unknown` just when step 4 says so. | The right report and touch are taken, as above. |
| A remote session's window counts only while that screen shows it, and then in place of the window that shows it. | The windows that show a session are recognized. |
| A window whose rules name one project goes to that project, and one whose rules name several goes to one of those. A call goes to its rule's project or to `calls`. An absence goes to no project. | The rules that match a label are found. |
| A window that follows the surrounding work gets the project of clear work within 15 minutes. Time that you corrected is clear work only on the project that you gave, outside a call, and once that time has passed. | The nearest work is used, and no call or absence is crossed. This step gets the right corrections and the present time. |
| UNSORTED counts each second whose reason is `unsorted` under that second's label, and counts no other. | Each second gets the right reason. That an unsorted second has a label is checked on every call. |
| A correction is stored for the time that you gave. No report changes it, and no command removes it but its own UNDO. Each corrected second goes to the owner in its highest-numbered correction. | A correction is stored with the right owner and number. |

### Stretches and interruptions
| Proved | Only tested |
|-|-|
| A stretch begins and ends with work on its project. It has no call, and no glance elsewhere of over 30 seconds. Its glances never total more than a tenth of its work so far. It goes on for as long as those limits allow. | Several days are joined rightly. |
| Stretches don't overlap, and all work outside a call is within one. | Just the stretches that are long enough are listed. |
| Each interruption is the end of a stretch of five minutes or more. It has the time that you were first back, if that was within four hours. Every such stretch that you came back to gets one. | It has the right cause. One that you never came back from is listed when it should be. |
| A row says `not back` only once the four hours are over, and `not yet` for at most 90 seconds after that. | The days around those that you asked for are looked at, and just your days' rows are listed. |

### Sheets and bills
| Proved | Only tested |
|-|-|
| A sheet looks at just the days that you asked for and those that its project's bills cover. It has exactly each day's unbilled time, and says `changed` just for a covered day. Every row's hours are what's owed there, to the nearest step. | The sheet is handed the right bills, step and time for each day. Its rows are in order, and its `unsorted` row is right. |
| Once a sheet is billed, each of its days has been billed for exactly its time. The project's billed hours in all are within half a step of its exact time. | The bill has the right project, step and sheet, as of the moment that it's saved. |
| A day's reminder comes from that project's calls, or its windows whose reason is `rule`, and there's one if it had any. Unless it's private, no label has more of that time. A sheet puts it on that day's row. | It's picked for the right day and project. Ties are broken rightly, and private labels add up. A later mark hides a bill's reminder. |
| A BILL that's accepted stores one bill, for the days that you gave. It changes no report, label, rule, correction or other bill. No report changes a bill. No command removes one but its own UNDO, and then only if its project has no later one. | A BILL is refused just when it should be. Reports go on while it's worked out. |

### Reports
| Proved | Only tested |
|-|-|
| A batch is saved only if the key that was looked up for its screen opens it. It changes no other screen's reports. | That key is the screen's own, so one computer can't report as another. |
| A batch is confirmed only after it's saved. Each of its reports that's at most a minute ahead is then stored, unless its second already has one that's as late or later. Its pulse is kept either way. The receipt counts those that were too far ahead. | The clock is read rightly. A stored report has the right labels, and the disk keeps it. |
| Two reports for one second of a screen merge to the same result however often they come, and in either order if their times differ. | Whole periods come out the same with their reports shuffled and repeated. |
| `send` loses no report in packing them into batches. It moves on from a batch only once it has the server's receipt with that batch's id. | Every line gets to the packing, and every batch is sent with all its reports. `send` keeps trying until it's stopped. No two batches have the same id. |
| A report that's shortened to fit keeps its time and its pulse. Each of its labels is either whole or "(too long)", so no call is added or lost. | The line is read and its labels are cleaned rightly before that. The right labels are withheld, and no datagram is over 1,200 bytes. |
| A blank call in a new report is stored as no call. | Blank calls are told from real ones, and those that are already stored are dropped. |

### Privacy
| Proved | Only tested |
|-|-|
| A mark's text is found wherever it is in a label. | A mark is made and stored rightly from your line. Case, punctuation and invisible characters are forgiven. |
| What's kept of a report doesn't depend on a private label's words. It depends only on the oldest mark that covers the label, and on whether it's a blank call. | The oldest mark is the one that's picked. No refusal or log line quotes a private text. |
| PRIVATE is confirmed only after the erasing is over. Erasing goes through the stored labels for every mark that's waiting, and hides just those that the mark covers. Only then does it have the files rewritten. | A new mark is put among those that are waiting. The count of labels to go through is right, and so is the count in the reply. An erased label goes to the right project. The rewritten files have no trace of it. |
| The console runs no command until the token check has passed, and nothing else runs one. `send` writes no file. | The token is read rightly from your line. Other users can't read the server's files. |

### Every change to the store
These five rules are proved of every change. They're also checked on each one, which isn't saved if it breaks one.
1. A stored report gives way only to a later one in its second, and never loses its pulse.
2. A correction is never rewritten.
3. No newly stored label matches a private mark.
4. No new rule has a private text.
5. A bill is never rewritten.

### Everything else is only tested
- Whole periods, stretches, interruptions, sheets, bills and reminders are compared with slow models.
- Simulated crashes and disk faults test that confirmed writes survive, and that erasing resumes.
- The scripts in test/ run the built program, and this page's example. They're the only test of reading a day with memory full, and of long requests while you make marks.
- The scripts in slow/ do those two at full size, bill 3,660 days, and make 5,000 bills. One loads a year of 7.9 million reports, which took 300 MB of disk, and 5 to 13 seconds to total or to bill.
