// Every reply that begins with ERR. After any of them but `down`, nothing has changed.
pub table Rejection | advice: Str {
  auth              | "begin with AUTH and your token"
  line              | "that line is too long"
  unknown           | "there's no such command; try HELP"
  args              | "those aren't the command's arguments; try HELP"
  date              | "a day is YYYY-MM-DD, today or yesterday"
  time              | "a time is HH:MM or HH:MM:SS, with an offset such as +01:00 if the clocks showed it twice"
  order             | "its end has to come after its start"
  long              | "that's too many days for this command"
  name              | "the project comes first, as one word without quotes; it has at most 64 bytes, and isn't away or unknown"
  project           | "no RULE, PRIVATE or FIX has named that project"
  screen            | "a screen's name is at most 32 letters, digits and underscores"
  clash             | "a rule can't contain a private text; UNDO whichever came first"
  missing           | "nothing has that number"
  open              | "a bill has to end before today"
  empty             | "no day has unbilled time"
  later             | "that project has a later bill; UNDO that one first"
  full              | "there's no room for another; UNDO one first"
  memory            | "there isn't enough memory, and nothing was changed; ask for fewer days, or restart the server with a larger STET_MEMORY"
  down              | "the store failed, and a change may or may not have been saved"
}

pub fn Rejection.reply(self) -> Text { "ERR {@name} {@advice}" }
