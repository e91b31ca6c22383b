// The rules that every run is checked against, as NOTES.md numbers them.

pub table Rule | promise: Str {
  minimum      | "no service goes below its minimum"
  downtime     | "a cleared machine counts as down until it reports healthy"
  agreement    | "a decision needs a majority, and is never lost or changed"
  handover     | "a new leader accounts for approvals in flight"
  progress     | "once things settle, every safe reboot happens"
}

pub data Violation { rule: Rule, detail: Text }
