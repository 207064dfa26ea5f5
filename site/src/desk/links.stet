import ../parts/words { names }
import ../rules/chains { shared_files }
import ../rules/people { Reviewer, pairs, reviewer_count }
import ../rules/sheet { Sheet }

// The middle of a reviewer's pile, as a percentage of the desk's width.
fn middle(reviewer: Reviewer) -> F64 { 100.0 * (F64(Int(reviewer)) + 0.5) / F64(reviewer_count) }

// Longer arcs rise higher, so that their labels clear the shorter ones.
fn rise(a: Reviewer, b: Reviewer) -> Int { 20 + 25 * (Int(b) - Int(a)) }

// An arc over the piles for each two reviewers, which is solid if they share a file.
pub view Links(sheet: Sheet) {
  <div class="links">
    <svg viewBox="0 0 100 100" preserveAspectRatio="none" aria-hidden="true">
      for (a, b) in pairs() key (a, b) {
        <path
          class.shared={not shared_files(sheet, a, b).is_empty()}
          d="M {middle(a)} 100 A {(middle(b) - middle(a)) / 2.0} {rise(a, b)} 0 0 1 {middle(b)} 100"
        />
      }
    </svg>
    for (a, b) in pairs() key (a, b) {
      files = shared_files(sheet, a, b)
      if files.is_empty() { continue }
      summary = "{a.label} and {b.label} both read {names(files)}"
      <span
        class="tag plotted"
        role="img"
        aria-label={summary}
        data-tip={summary}
        style.left="{(middle(a) + middle(b)) / 2.0}%"
        style.top="{100 - rise(a, b)}%"
      >
        if files.size == 1 { {names(files)} } else { "{files.size} files" }
      </span>
    }
  </div>
}
