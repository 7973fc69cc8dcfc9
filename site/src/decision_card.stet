// The total that was asked for, what the checks found, and the buttons to release or refuse it.
import calls
import widgets/dialog
import ../../share/status { Reason, Standing }
import ../../src/city { City }
import ../../src/decisions
import ../../src/review { Review }
import ./findings { Findings, VerdictBadge, warnings }
import ./wording

pub view DecisionCard(review: Review, city: City) {
  live found = review.found
  live standing = review.proposal.standing
  live proposal = calls.deciding_on(review.proposal)
  live decision = calls.deciding_on(@standing)
  var is_refusing = false

  action release() {
    skip if running

    question = "Publish {wording.people(@found.people else 0)}?"
    detail =
      "{warnings(@found.cautions)}Anyone will be able to read it, and it can't be taken back."
    if await dialog.confirm(
      question,
      detail,
      accept: "Publish it",
      is_destructive: @found.verdict is :risky,
    ) {
      _ = await Server.decisions.release(@proposal.seen)
    }
  }

  <div class="card stack decision">
    <div class="row">
      <p class="big-number">
        if @found.people is some(total) { {wording.people(total)} } else { "No total" }
      </p>
      if @standing.status.is_open() { <VerdictBadge verdict={@found.verdict}/> }
    </div>
    description = review.proposal.wording.description
    if not description.is_blank() { <p class="muted description">{description}</p> }
    if @standing.status.is_open() { <Findings found={@found} city={city}/> }
    <small class="muted compared">
      if @standing.status.is_open() { "Compared" } else { "A total is now compared" }
      " with the releases of {wording.listed(([review.title] + review.other_counts).map(title => "“{title}”"))}."
    </small>
    <small class="muted">
      "Other counts weren't compared. If one counts some of the same people, subtracting its totals could reveal a small group."
    </small>
    if @standing.status.is_open() {
      may_release = @found.verdict is :clear | :risky
      if may_release and review.would_block > 0 {
        <p class="alert warning">{wording.will_block(review.would_block)}</p>
      }
      <div class="row">
        <button
          class.primary={@found.verdict is :clear}
          disabled={not may_release}
          on.click={release()}
        >
          "Release the total"
        </button>
        <button on.click={@is_refusing = true}>"Refuse"</button>
      </div>
    } else {
      <p class="muted">
        if @standing.status is :answered(number) {
          <a href="/answers/{number}">"Published as release {number}"</a>
        } else {
          "This request is closed."
        }
      </p>
      <div class="row"><a class="button" href="/desk">"Back to the desk"</a></div>
    }
  </div>
  if @is_refusing and @standing.status.is_open() {
    <RefusalDialog
      usual={if @found.verdict is :incomplete { :not_held } else { :privacy }}
      on.refuse={await Server.decisions.refuse(@decision.seen, value)}
      on.close={@is_refusing = false}
    />
  }
}

view RefusalDialog(usual: Reason, on.refuse: Reason, on.close) {
  var reason = usual

  <dialog.Dialog aria-label="Refuse this request" on.close={on.close()}>
    <form on.submit={await on.refuse(@reason)}>
      <h2>"Refuse this request"</h2>
      <label>
        "Reason"
        <select value={edit @reason}>
          for choice in Reason.all { <option value={choice.name}>{choice.label}</option> }
        </select>
      </label>
      <p class="muted">"The requester will read only this:"</p>
      <blockquote>{@reason.explanation}</blockquote>
      <footer>
        <button class="danger">"Refuse it"</button>
        <button type="button" on.click={on.close()}>"Cancel"</button>
      </footer>
    </form>
  </dialog.Dialog>
}
