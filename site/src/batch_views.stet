// Confirming several requests at once, and what became of them.
import icons { Icon }
import widgets/dialog
import ../../src/batch { Outcome, Preview }
import ../../src/queue { Queued }
import ./wording

// The `previews` are in the queue's order, and as they were when the confirmation opened.
data Batch { previews: List<Preview>, outcomes: Map<Text, Outcome> = Map() }

fn Batch.undecided(self) -> List<Preview> { @previews.filter(it => not @outcomes.has(it.id)) }

// It outlasts the screen, so that the analyst can come back from one review for the next.
var last_batch: Batch? = none

// This keeps a call small and short, however long the page is.
const most_in_a_call = 25

pub fn counted(requests: Int) -> Text { requests.with_noun("request", "requests") }

// `on.close` says whether any of them has been decided.
pub view ConfirmBatch(ticked: List<Queued>, on.close: Bool) {
  var batch = Batch { previews: ticked.filter_map(row => row.preview) }

  action release() {
    skip if running

    loop {
      rest = @batch.undecided()
      if rest.is_empty() { break }
      outcomes = await Server.batch.release(rest[..min(rest.size, most_in_a_call)])
      for id, outcome in outcomes { @batch.outcomes[id] = outcome }
      @last_batch = @batch
    }

    await on.close(true)
  }

  // Closing it wouldn't stop a call that's on its way.
  fn cancel() {
    if not release.running { on.close(not @batch.outcomes.is_empty()) }
  }

  <dialog.Dialog class="confirm-batch" aria-labelledby="batch-question" on.close={cancel()}>
    <form on.submit={release()}>
      <h2 id="batch-question" tabindex="-1" autofocus>
        "Release {counted(@batch.previews.size)}?"
      </h2>
      <p>"Anyone will be able to read each total, and it can't be taken back."</p>
      <p class="muted">
        "Each total was compared only within its count and linked counts. If another counts some of the same people, subtracting its totals could reveal a small group."
      </p>
      <ul class="list previews" aria-label="What will be published">
        for row in ticked {
          preview = row.preview else continue
          <li>
            <div>
              <b>{preview.title}</b>
              if not preview.wording.description.is_blank() {
                <p class="muted">{preview.wording.description}</p>
              }
              <p>{wording.in_full(preview.wording.naming)}</p>
              if row.would_block > 0 {
                <p class="alert warning will-block">{wording.will_block(row.would_block)}</p>
              }
            </div>
            <b class="number">{wording.people(preview.people)}</b>
          </li>
        }
      </ul>
      <footer>
        <button class="primary" aria-busy={release.running}>"Publish"</button>
        <button type="button" disabled={release.running} on.click={cancel()}>"Cancel"</button>
      </footer>
    </form>
  </dialog.Dialog>
}

pub view BatchReport() {
  <div id="batch-report" role="status" tabindex="-1">
    if @last_batch is some(batch) {
      others = batch.previews.filter(it => batch.outcomes.get(it.id) != :answered)
      answered = batch.previews.size - others.size
      were = if answered == 1 or batch.previews.size == 1 { "was" } else { "were" }
      <div class="card stack">
        <div class="row">
          <h2>"{answered} of {counted(batch.previews.size)} {were} answered."</h2>
          <button class="ghost icon end" aria-label="Dismiss" on.click={@last_batch = none}>
            <Icon name={icons.x}/>
          </button>
        </div>
        if not others.is_empty() {
          <ul class="list" aria-label="Left as they were">
            for preview in others {
              <li>
                <div>
                  <a href="/desk/{preview.id}">
                    "{preview.title}: {wording.in_short(preview.wording.naming)}"
                  </a>
                  <p>
                    if batch.outcomes.get(preview.id) is some(:left(reason)) {
                      {reason}
                    } else {
                      "No reply has come for it. Its review shows whether it went out."
                    }
                  </p>
                </div>
              </li>
            }
          </ul>
        }
      </div>
    }
  </div>
}
