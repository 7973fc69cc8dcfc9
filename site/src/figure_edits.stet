// Saves the edits that are made in a count's grid, and says in one line what became of the latest.
//
// The grid has a line of news too, but it reports an edit before that's saved. So its report is
// taken down, and ours comes with the reply. Its other news, such as a copy, is left to show, and
// FigureGrid only hides that while `line` has words.
import browser
import extra/data_table/clipboard_text
import extra/data_table/grid
import widgets/dialog
import widgets/toasts
import ../../src/figures { Figure, FigureChange }
import ./named_rows { Pasted }

// ## What the line says

// `cells` is a bare paste or a clearing, and has the grid's own words for what it skipped. `named`
// is a paste of rows, and has how many of them were locked.
type Source = typed | cells(ending: Text) | named(locked: Int)

// It's `unknown` until the reply comes, and stays so if the server can't say.
type Outcome = unknown | unchanged | saved(Source, changed: Int)

fn line_for(outcome: Outcome) -> Text {
  match outcome {
    :unknown | :saved(:typed, _) => ""
    :unchanged => "Nothing was changed."
    :saved(:cells(ending), changed) => "Changed {changed.with_noun("cell", "cells")}{ending}"
    :saved(:named(0), changed) => "Changed {changed.with_noun("figure", "figures")}."
    :saved(:named(locked), changed) => "Changed {changed.with_noun("figure", "figures")}. Skipped {locked.with_noun("that's", "that are")} locked."
  }
}

// ## What the grid says

// `other` is an edit that it dealt with alone, such as one that it can't read.
type News = silent | copied | changed(ending: Text) | other

// The grid only tells this in words, and nothing else here reads them.
fn news_from(words: Str) -> News {
  if words == "" { return :silent }
  if words.starts_with("Copied") { return :copied }
  if words.starts_with("Changed") { return :changed(words[(words.find('.') else words.size)..]) }
  :other
}

expect news_from("Changed 1 cell. 1 cell can't be edited.") == :changed(". 1 cell can't be edited.")
expect news_from("Changed 2 cells") == :changed("")

// ## Saving

pub helper figure_edits(count_id: Text, cursor: grid.cursor<Figure>) {
  var outcome = Outcome.unknown
  pub live line = line_for(@outcome)

  pub fn save_from_grid(edits: [grid.Edit<Figure>]) {
    source: Source = if news_from(cursor.news) is :changed(ending) {
      :cells(ending)
    } else {
      :typed
    }

    save(edits.map(change_for), source)
  }

  // The grid would lay these over its cells, whatever they name, so it mustn't hear of them.
  pub fn paste_by_name(event: ClipboardEvent, figures: [Figure]) {
    rows = clipboard_text.read(event.clipboard_data?.get_data("text/plain") else "")
    if cursor.editing is not none or not named_rows.has_names(rows) { return }
    event.prevent_default()
    event.stop_propagation()
    pasted = Pasted(rows, figures)
    if pasted.problems.is_empty() { return save(pasted.changes, :named(pasted.locked)) }

    // The end of a long table is off the screen, so this can't be left to the line.
    toasts.show("Nothing was saved. {pasted.first_problems()}", kind: :error, duration: 20s)
    save.stop()
    take_over_line(:unchanged)
  }

  action save(changes: List<FigureChange>, source: Source) {
    // An earlier edit is still sent, and its refusal is still shown, but it loses the line.
    restart if running

    take_over_line(:unknown)
    cleared = changes.count(it => it.was is not none and it.now is none)
    if cleared > 1 and not await confirm_clearing(cleared) {
      @outcome = :unchanged
      return
    }

    var changed = 0
    if not changes.is_empty() {
      changed = await Server.figures.enter(count_id, changes) catch e {
        // After either of these, it may have been saved.
        if e.kind is not :uncertain | :failed { @outcome = :unchanged }
        fail e
      }
    }

    @outcome = :saved(source, changed)
  }

  // Only canceling empties the grid's line. That ends typing too, so a reply mustn't call this.
  fn take_over_line(first: Outcome) {
    if cursor.news != "" { cursor.cancel() }
    @outcome = first
  }

  task give_way_to_grid {
    restart on cursor.news, cursor.editing is none

    news = news_from(cursor.news)
    if news is not :silent or cursor.editing is not none { @outcome = :unknown }

    // A copy isn't an edit, so the reply that's still to come keeps its claim to the line.
    if news is :changed(_) | :other { save.stop() }
  }
}

fn change_for(edited: grid.Edit<Figure>) -> FigureChange {
  FigureChange {
    neighborhood_id: edited.before.neighborhood_id,
    was: edited.before.people,
    now: edited.after.people,
  }
}

fn confirm_clearing(figures: Int) -> Bool {
  await dialog.confirm(
    "Clear {figures} figures?",
    "This can't be undone.",
    accept: "Clear them",
    is_destructive: true,
  )
}
