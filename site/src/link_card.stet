// Where a count is linked as a part of another, moved or unlinked.
import calls
import text_search
import widgets/combobox
import widgets/dialog
import ../../src/breakdowns { BreakdownName, Placing, Whole }

pub view LinkCard(title: Text, placing: Placing, wholes: List<Whole>) {
  live decision = calls.deciding_on(placing)
  var is_choosing = false

  fn link(whole_id: Text, name: BreakdownName) {
    if placing.has_release {
      whole = wholes.first_where(it => it.id == whole_id)?.title else "that count"
      detail = "{title} has a release, so it will stay a part of {whole}, in “{name}”. This can't be undone."
      if not await dialog.confirm(
        "Link it for good?",
        detail,
        accept: "Link it",
        is_destructive: true,
      ) {
        return
      }
    }

    await Server.breakdowns.link(@decision.seen, whole_id, name)
    @is_choosing = false
  }

  <div class="card row link-card">
    if placing.link is some(link) {
      <p>
        "A part of " <a href="/counts/{link.whole_id}">{link.whole}</a> ", in “{link.breakdown}”."
      </p>
      if placing.has_release {
        <small class="muted end">"It has a release, so it can't be moved or unlinked."</small>
      } else {
        <button class="end" on.click={@is_choosing = true}>"Move"</button>
        <button on.click={await Server.breakdowns.unlink(@decision.seen)}>"Unlink"</button>
      }
    } else {
      <p class="muted">
        "If another count has all of these people, link the two so that their totals are compared."
      </p>
      <button class="end" disabled={wholes.is_empty()} on.click={@is_choosing = true}>
        "Link as a part"
      </button>
    }
  </div>
  if @is_choosing {
    <LinkDialog
      wholes={wholes}
      on.link={await link(value.0, value.1)}
      on.close={@is_choosing = false}
    />
  }
}

// `on.link` is given the whole's id and the breakdown's name.
view LinkDialog(wholes: List<Whole>, on.link: (Text, BreakdownName), on.close) {
  var whole_id = ""
  var typed = ""
  live names = wholes.first_where(it => it.id == @whole_id)?.breakdowns else []

  fn send(breakdown: BreakdownName) { await on.link((@whole_id, breakdown)) }

  <dialog.Dialog aria-label="Link as a part" on.close={on.close()}>
    // allow(unchecked-edit): the fields start blank, and the link that they replace is sent as seen.
    <form data-never-store="" on.submit={await send(form)}>
      <h2>"Link as a part"</h2>
      <label>
        "Whole"
        <select value={edit @whole_id} required>
          <option value="">"Choose a count"</option>
          for whole in wholes { <option value={whole.id}>{whole.title}</option> }
        </select>
      </label>
      <label>
        "Breakdown"
        <combobox.Combobox
          name="breakdown"
          placeholder="By age"
          required
          text={@typed}
          options={@names.filter(name => text_search.contains(name, @typed))}
          on.input={@typed = value}
          on.pick={@typed = value}
        >
          view row(name) { {name} }
        </combobox.Combobox>
      </label>
      <small class="muted">
        "A breakdown's parts share nobody. Once this count has a release, it can't be moved or unlinked."
      </small>
      <footer>
        <button class="primary">"Link"</button>
        <button type="button" on.click={on.close()}>"Cancel"</button>
      </footer>
    </form>
  </dialog.Dialog>
}
