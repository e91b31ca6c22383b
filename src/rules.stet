// Rules 1 to 5 of NOTES.md, which every run is checked against.

pub table Rule | promise: Str {
  minimum      | "no service goes below its minimum"
  downtime     | "a cleared machine counts as down until it reports healthy"
  agreement    | "a decision needs a majority, and is never lost or changed"
  handover     | "a new leader accounts for approvals in flight"
  progress     | "once things settle, every safe reboot happens"
}

// Outages can take a service below its minimum, so the first rule then promises less.
pub fn Rule.wording(self, has_outages: Bool) -> Str {
  if self == :minimum and has_outages {
    "no reboot is approved without a spare copy, counting logged outages"
  } else {
    @promise
  }
}

pub data Violation { rule: Rule, detail: Text }
