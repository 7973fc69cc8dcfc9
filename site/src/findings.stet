// What the checks found. Only the analysts' screens show this.
import ../../src/assessment { Verdict }

pub view VerdictBadge(verdict: Verdict) {
  match verdict {
    :clear => <span class="badge success">"Safe to release"</span>
    :risky => <span class="badge warning">"Allowed, with a caution"</span>
    :too_few => <span class="badge danger">"Blocked: too few"</span>
    :too_close => <span class="badge danger">"Blocked: too close to a release"</span>
    :incomplete => <span class="badge">"Figures missing"</span>
    :published(number) => <span class="badge primary">"Public as release {number}"</span>
  }
}
