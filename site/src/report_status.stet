import ../../src/reports { Status }

pub view StatusBadge(status: Status?) {
  match status {
    none => <span class="badge">"Not sent"</span>
    some(:waiting) => <span class="badge warning">"In review"</span>
    some(:approved) => <span class="badge success">"Approved"</span>
    some(:sent_back) => <span class="badge danger">"Sent back"</span>
  }
}
