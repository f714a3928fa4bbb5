# One Day Across Three Screens
A personal server that merges window and activity reports from several computers into one account of your day. Helpers send it encrypted reports over UDP. You read project totals, unbroken stretches and interruptions on a line-based console, where you also make rules and corrections.

## Try it
`stet build` writes the program to tmp/main. This is for bash, and needs jq and openssl.

```bash
export CONSOLE_TOKEN=$(openssl rand -hex 16) STET_KEY_LAPTOP=$(openssl rand -hex 16)
tmp/main serve --listen 127.0.0.1:7400 --console 7401 --data data &
sleep 1

# Play a helper: 20 minutes of code, a call, some news, and back to the code.
jq -nc '(now - 3600) as $start | range(0; 3000; 10) | {at: ($start + . | todate)} +
  if . < 1200 or . >= 2220 then {window: "acme/main.c - Editor", pulse: true}
  elif . < 1800 then {window: "Zoom", call: "Call with Sam"}
  else {window: "News - Browser", pulse: true} end' |
  tmp/main send --to 127.0.0.1:7400 --screen laptop

exec 3<>/dev/tcp/127.0.0.1/7401   # or use nc, and type
printf '%s\n' "AUTH $CONSOLE_TOKEN" 'RULE acme acme/' 'TOTALS yesterday today' \
  'INTERRUPTIONS yesterday today' QUIT >&3
cat <&3
kill $!
```

For real use, listen on an address that your computers can reach, and give the server one random key of 16 bytes or more for each screen, in `STET_KEY_` and its name in capitals. Each computer gets only its own key. Days follow the server's `TZ`. The console listens only on 127.0.0.1, so reach it by ssh.

## Helpers
A helper is a script of yours that looks at the desktop, piped into `send`. It writes a line of JSON every few seconds, and at least once a minute. Keep the computers' clocks in step.

| Field | Meaning |
|-|-|
| `at` | The time, in RFC 3339, to the second or the millisecond |
| `window` | The label of the window in front. Leave it out if the screen is locked. An empty one is a window with no title |
| `pulse` | `true` if you've used the keyboard or mouse since the last line |
| `call` | The label of the call that you're in, if any. One that's empty, or has only blanks and invisible characters, means no call |

`send` repeats each batch until the server has it on disk, so a laptop can be offline for days. That backlog is only in memory, and is lost if `send` is stopped. src/wire.stet describes the datagrams.

## The console
Begin with `AUTH` and your token. A reply is `OK`, `OK #n` for something that you can undo, `OK n` followed by n lines, or `ERR word advice`. A DAY is `YYYY-MM-DD`, `today` (the default) or `yesterday`, and two make a range. A TEXT matches any label that contains it, whatever the case.

| Command | What it does |
|-|-|
| `TOTALS [DAY [DAY]]` | Time per project, away and unknown |
| `SCREENS [DAY [DAY]]` | How long each screen had your attention |
| `STRETCHES [DAY [DAY]]` | Unbroken work of five minutes or more |
| `INTERRUPTIONS [DAY [DAY]]` | What ended each stretch, and how long you took to return |
| `TIMELINE [DAY]` | Each window in turn, with its project and the reason |
| `UNSORTED [DAY [DAY]]` | The windows and calls that still need a rule, for just the time whose reason in TIMELINE is `unsorted`. That includes a call that went to `calls` because no project's rule matched it |
| `RULE PROJECT TEXT` | Those labels are for that project |
| `SHARED TEXT` | Those labels follow the surrounding work, as a terminal does |
| `REMOTE SCREEN TEXT` | That screen is a remote session, and those windows show it |
| `PRIVATE PROJECT TEXT` | Those labels are for that project, and are never stored. Earlier ones are erased, and TEXT isn't kept either |
| `FIX DAY FROM TO OWNER` | That time, as in `12:00 12:45`, is for a project, `away` or `unknown` |
| `RULES`, `FIXES [DAY [DAY]]`, `UNDO n` | List them, and remove one |
| `HELP`, `QUIT` | |

## How a second is decided
The first of these that applies wins. Rules apply to past days too.
1. **Your latest correction** of that second.
2. **A call,** on any screen. It goes to its rule's project, or else to the project `calls`.
3. **The window on the screen that you touched last,** for three minutes after that touch. If it shows a remote session, the session's window counts in its place. A remote session's own pulses are ignored.
   - If its rules name one project, it goes to that.
   - Otherwise the nearest such clear work decides, within 15 minutes and not across a call or an absence. A shared window follows the work before it, or else after it. So does one whose rules name several projects, if that work is one of them, and otherwise its oldest rule wins. A window with no rule joins a project only as a detour of five minutes at most, with that project on both sides.
   - What's left is `unknown`.
4. **`away`** if you locked that screen, or some computer is reporting and you've touched none. **`unknown`** if that screen, or every computer, has been silent for a minute.

## What's proved
- A period's totals add up to exactly its length, whatever was reported, so no second is dropped or counted twice. Finding the bounds of a local day and printing the totals are only tested.
- In adding up a worked-out day for UNSORTED, each second whose reason is `unsorted` is counted under its own label, and no other second is. That each such second has a label is checked on every call. Giving a second its reason, and printing UNSORTED and TIMELINE, are only tested.
- A remote session's window counts only while a screen that you touched in the last three minutes shows it, and its viewer counts only if the session has no window. Any screen's current call takes the second, and no window does without a recent touch. These are about the choice for one second. Feeding it the reports, and recognizing viewers, are only tested.
- In a worked-out day, each corrected second has the owner that the last of its corrections gave it, and recording a report changes no correction or rule. Reading the corrections from the store is only tested.
- If a label's rules name projects, the surrounding work never picks another. Matching the rules and finding that work are only tested.
- Admitting a label that a mark was found on stores nothing, and PRIVATE is confirmed only after the erasing has returned. Finding marks, and what the erasing does, are only tested.
- Two reports for one second of a screen merge to the same result however often they come, and in either order if their times differ.
- A batch is saved only after it has been unsealed, and confirmed only after its save has returned. The console runs no command until the token check has passed.

Two rules are checked on every change, which isn't saved if one is broken: no newly stored label matches a private mark, and no sample is removed.

The rest is only tested, including stretches, interruptions, blank calls and `send`. Whole periods are compared with a slow model, with their reports shuffled and repeated. Simulated crashes and disk faults test that confirmed writes survive and that erasing resumes. The scripts in test/ run the built program, and slow/year.py loads a year of 7.9 million reports, which took 300 MB of disk and 2 seconds to total.

The encryption and the table on disk come from parts of Stet that it calls experimental.
