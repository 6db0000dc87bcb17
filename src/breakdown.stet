// Adds up where the time went, over all of an exercise's students.
import ./findings { Findings, TimeSpent, TimedFindings, TimedStall }
import ./ledger { Owner }

pub data Row { label: Text, spent: Duration = 0s, students: Int = 0, is_reliable: Bool = true }

// Returns a row for each label that has any time, longest first.
pub fn rows(group: [TimedFindings]) -> List<Row> {
  var by_label = Map<Str, Row>()
  for TimedFindings { found, time } in group {
    var counted = Set<Str>()
    for spell in time.spells {
      label = label_of(spell.owner, found, time)
      edit row = by_label.get_or_insert_by(label, () => Row { label })
      row.spent += spell.elapsed.worked
      row.is_reliable = row.is_reliable and spell.is_reliable
      if spell.elapsed.worked > 0s and counted.add(label) { row.students += 1 }
    }
  }

  by_label.values().filter(row => row.spent > 0s).sorted_by(row => (-row.spent, row.label[..]))
}

fn label_of(owner: Owner, found: Findings, time: TimeSpent) -> Str {
  match owner {
    :start => "Before the first run"
    :error(index) => found.errors[index].kind
    :stall(index) => stall_label(time.stalls[index])
    :after_passing => "After passing"
  }
}

pub fn stall_label(stall: TimedStall) -> Str {
  if stall.outcome is :stopped { "Stopped before it ended" } else { "Ended, but didn't pass" }
}

// Rounds to the nearest percent, and halves up.
pub fn Row.percent_of(self, total: Duration) -> Int {
  @spent.micros().mul_div(100, total.micros(), :half_up) else panic("the total includes the row")
}
