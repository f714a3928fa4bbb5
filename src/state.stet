// The stored data, and the rules that every change to it has to follow.
import server/rules
import server/saved_state
import server/store
import ./corrections { Correction }
import ./edits { Edits }
import ./fingerprints { Fingerprint, Salt }
import ./labels { Labels }
import ./projects { ProjectId, Projects }
import ./rejection { Rejection }
import ./reports { Report, Sample, ScreenName }
import ./sheets { Bill }
import ./sorting { Rule }
import ./texts { Pattern, Searchable }

const max_rules = 1_000
const max_corrections = 50_000
const max_bills = 5_000

// Everything that she can undo has a number, and no number is used twice.
pub type ItemId = Int

// Samples sort by their second, counted from 1970, and then by screen.
pub type SampleKey = (Int, ScreenName)

pub type State {
  pub readonly samples: store.Table<SampleKey, Sample, store.OnDisk> = store.Table(),
  pub labels: Labels = Labels(),
  pub projects: Projects = Projects(),
  pub readonly window_rules: store.Table<ItemId, Rule> = store.Table(max_rows: max_rules),
  pub readonly corrections: store.Table<ItemId, Correction> =
    store.Table(max_rows: max_corrections),
  pub readonly bills: store.Table<ItemId, Bill, store.InMemory, BillIndexes> =
    store.Table(max_rows: max_bills),
  pub readonly edits: Edits = Edits(),  // Whatever edits a sample, a rule or a correction notes it.
  last_id: ItemId = 0,
}

pub data BillIndexes { project: store.Index<ProjectId> }

pub BillIndexes is store.Indexes<ItemId, Bill> {
  fn add_keys(edit self, _id: ItemId, bill: Bill) { @project.add(bill.project) }
}

pub State is store.Tables

pub const database = saved_state.Database<State>.new()

// Makes a change that she asked for. Reports that have filled the store mustn't lock her out.
pub fn change_even_if_full<T: Copy + Owned, E: Copy + Owned>(
  change: saved_state.Edit<State, T, E>,
) -> T {
  database.change(rules.no_caller(), (state, tx) => {
    tx.allow_when_full()
    change(edit state, edit tx)
  })
}

pub fn State.new() -> State { State {} }

pub State is saved_state.Stored {
  // This runs after every change, and nothing is saved if a rule is broken.
  fn rules(before: State, after: State, edit tx: saved_state.Tx) {
    samples_stay = after.samples.all_changes(before.samples, (_, was, now) => stays(was, now))
    kept_samples = tx.keeps_rule("no report or pulse is lost", samples_stay)
    proved require kept_samples

    // She can add one or undo one, and that's all.
    corrections_stand =
      after.corrections.all_changes(before.corrections, (_, was, now) => was is none or now is none)
    kept_corrections = tx.keeps_rule("a correction is never rewritten", corrections_stand)
    proved require kept_corrections

    bills_stand = after.bills.all_changes(before.bills, (_, was, now) => was is none or now is none)
    kept_bills = tx.keeps_rule("a bill is never rewritten", bills_stand)
    proved require kept_bills

    nothing_private = after.labels.gained_nothing_private(before.labels)
    kept_labels = tx.keeps_rule("a private label is never stored", nothing_private)
    proved require kept_labels

    rules_tell_nothing = after.window_rules.all_changes(before.window_rules, (_, _, now) => {
      if now is some(rule) { after.labels.mark_on(rule.text) is none } else { true }
    })

    kept_rules = tx.keeps_rule("no new rule has a private text", rules_tell_nothing)
    proved require kept_rules
  }
}

// A second's sample gives way only to a later report, and keeps its pulse.
fn stays(before: Sample?, after: Sample?) -> Bool {
  was = before else return true
  now = after else return false
  is_same_look = now.at_ms == was.at_ms and now.window == was.window and now.call == was.call
  (is_same_look or now.at_ms > was.at_ms) and (now.has_pulse or not was.has_pulse)
}

pub spec fn State.has_lost_nothing_of(self, before: State) -> Bool {
  every key: SampleKey { stays(before.samples.row(key), @samples.row(key)) }
}

pub spec fn sample_key(screen: ScreenName, report: Report) -> SampleKey {
  (report.at.ms().floor_div(1_000), screen)
}

// Whether its second has this report or a later one, and its pulse in either case.
pub spec fn State.holds(self, screen: ScreenName, report: Report) -> Bool {
  @samples.row(sample_key(screen, report)) is some(sample)
    and sample.at_ms >= report.at.ms()
    and (sample.has_pulse or not report.pulse)
}

pub fn State.record(edit self, screen: ScreenName, report: Report) {
  // No report touches what she has said.
  claim identical(@corrections, old @corrections) and identical(@window_rules, old @window_rules)
  claim identical(@bills, old @bills)

  claim @has_lost_nothing_of(old self)
  claim @holds(screen, report)
    and @samples.differs_only_at(old @samples, sample_key(screen, report))

  arrived = reports.admit(edit @labels, report)
  key: SampleKey = (arrived.at_ms.floor_div(1_000), screen)
  stored = @samples.get(key)
  merged = if stored is some(sample) { reports.merge(sample, arrived) } else { arrived }
  if stored == merged { return }
  @samples.put(key, merged)
  @edits.note(key.0, key.0 + 1)
}

fn State.new_id(edit self) -> ItemId {
  @last_id += 1
  @last_id
}

pub fn State.add_rule(edit self, rule: Rule) -> ItemId {
  if @window_rules.size() >= max_rules { fail Rejection.full }
  if @labels.mark_on(rule.text) is not none { fail Rejection.clash }
  id = @new_id()
  @window_rules.insert(id, rule)
  @edits.note_every_day()
  id
}

pub fn State.add_mark(edit self, pattern: Pattern, salt: Salt, project: ProjectId) -> ItemId {
  if @labels.marks.size() >= labels.max_marks { fail Rejection.full }
  fingerprint = Fingerprint(pattern.plain, salt)
  for rule in @window_rules.all().values() {
    if fingerprint.is_in(Searchable(rule.text).plain) { fail Rejection.clash }
  }

  id = @new_id()
  @labels.add_mark(id, fingerprint, project)
  id
}

pub fn State.add_correction(edit self, correction: Correction) -> ItemId {
  if @corrections.size() >= max_corrections { fail Rejection.full }
  id = @new_id()
  @corrections.insert(id, correction)
  @edits.note(correction.from, correction.to)
  id
}

pub fn State.add_bill(edit self, take bill: Bill) -> ItemId {
  if @bills.size() >= max_bills { fail Rejection.full }
  id = @new_id()
  @bills.insert(id, bill)
  id
}

// The oldest comes first.
pub fn State.bills_of(self, project: ProjectId) -> List<Bill> {
  claim every bill in result { bill.project == project }
  claim every id: Int {
    if @bills.row(id) is some(bill) and bill.project == project { result.has(bill) }
  }

  @bills.all_with_key(it => it.project, project).values()
}

pub fn State.undo(edit self, id: ItemId) {
  if @window_rules.has(id) {
    @edits.note_every_day()
    return @window_rules.remove(id)
  }

  if @corrections.get(id) is some(correction) {
    @edits.note(correction.from, correction.to)
    return @corrections.remove(id)
  }

  if @labels.marks.has(id) { return @labels.remove_mark(id) }
  bill = @bills.get(id) else fail Rejection.missing

  // A later bill was worked out from this one.
  if @bills.all_with_key(it => it.project, bill.project).after(id).count() > 0 {
    fail Rejection.later
  }

  @bills.remove(id)
}
