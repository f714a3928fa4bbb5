// Why a request was rejected. The reply is ERR, the case's name and its advice.
pub table Rejection | advice: Str {
  unknown           | "there's no such command; try HELP"
  args              | "those aren't the command's arguments; try HELP"
  date              | "a day is YYYY-MM-DD, today or yesterday"
  order             | "it ends before it starts"
  long              | "that's too many days for this command"
  name              | "a project is one word of at most 64 bytes, other than away and unknown"
  screen            | "a screen's name is at most 32 letters, digits and underscores"
  missing           | "nothing has that number"
  full              | "there's no room for another; UNDO one first"
}
