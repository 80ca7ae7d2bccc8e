// The small views of an order that several screens show.
import ../../src/goods { OrderSummary, Progress }

pub table progress_label(progress: Progress) -> Str {
  :awaited  => "Awaited"
  :partial  => "Part delivered"
  :complete => "Delivered"
  :closed   => "Closed"
}

pub view ProgressBadge(progress: Progress) {
  <span class="badge" class.success={progress is :complete} class.primary={progress is :partial}>
    {progress_label(progress)}
  </span>
}

pub view UnitsBar(have: Int, of: Int) {
  <span class="units-bar">
    "{have.with_commas()} of {of.with_commas()}"
    <span class="track" class.full={have >= of}>
      <span style.width="{min(100, have * 100 / max(1, of))}%"></span>
    </span>
  </span>
}

pub view TwoLines(main: Str, detail: Str) {
  <span class="two-lines">{main}<small>{detail}</small></span>
}

// One figure in a `<dl class="stats">`.
pub view Stat(label: Str, figure: Str, note: Str = "", is_alarming: Bool = false) {
  <div>
    <dt>{label}</dt>
    <dd>{figure}</dd>
    if not note.is_empty() { <dd class.danger={is_alarming}>{note}</dd> }
  </div>
}
