// One released total, at an address that can be cited.
import icons { Icon }
import locale
import widgets/toasts
import ../../src/answers
import ../../src/city
import ./city_map { AreaMap }
import ./layout { Layout }
import ./wording

view AnswerScreen(number: Int) at "/answers/{number}" in Layout {
  live answer = await Server.answers.one(number)
  live city = await Server.city.overview()
  live names = wording.in_full(@answer.naming)
  live day = locale.moment_date(@answer.released_at, :long)
  live citation = "{@answer.title}: {wording.people(@answer.people)} in {@names}. City open data office, release {number}, {@day}."

  action copy_citation() {
    skip if running

    if await Clipboard.write(@citation) {
      toasts.show("The citation has been copied.", kind: :success)
    } else {
      toasts.show("It couldn't be copied. Select the text instead.", kind: :error)
    }
  }

  <title>"{@answer.title}, release {number}"</title>
  <header>
    <hgroup><h1>{@answer.title}</h1><p>"Release {number} · {@day}"</p></hgroup>
  </header>
  <div class="workspace panel-first">
    <div class="card">
      <AreaMap city={@answer.naming.on_map(@city.neighborhoods)} area={@answer.area}/>
    </div>
    <div class="card stack">
      <p class="big-number">{wording.people(@answer.people)}</p>
      <p>"in {wording.with_new_names(@answer.naming, @city.neighborhoods)}"</p>
      if not @answer.description.is_blank() { <p class="muted">{@answer.description}</p> }
      <p class="muted">"Checked against a minimum of {wording.people(@answer.minimum)}."</p>
      <blockquote>{@citation}</blockquote>
      <div class="row">
        <button on.click={copy_citation()}><Icon name={icons.quote}/>"Copy citation"</button>
      </div>
    </div>
  </div>
}
