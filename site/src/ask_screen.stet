// The form for asking. It knows only what's public, so it can't say whether a total is too small.
import router
import text_search
import widgets/combobox
import ../../share/area { Area, still_on_map, toggled }
import ../../share/map { Neighborhood }
import ../../src/account
import ../../src/answers
import ../../src/city
import ../../src/counts
import ../../src/requests { Purpose }
import ./city_map { AreaPicker }
import ./layout { Layout }
import ./wording

view AskScreen() at "/ask" in Layout {
  live _name = await Server.account.my_name()  // A visitor is asked to sign in first.
  live city = await Server.city.overview()
  live counts = await Server.counts.list()
  live answers = await Server.answers.list()
  var count_id = ""
  var picked = Set<Int>()
  live area = still_on_map(@picked, @city.neighborhoods)
  live open_counts = @counts.filter(count => count.details.is_open)
  live published =
    @answers.first_where(answer => answer.count_id == @count_id and answer.area == @area)

  action send(purpose: Purpose) {
    skip if running

    id = await Server.requests.ask(@count_id, @area, purpose)
    router.push("/requests/{id}")
  }

  <title>"Ask for a total"</title>
  <header>
    <hgroup>
      <h1>"Ask for a total"</h1>
      <p>"You'll get one number for the whole area that you choose."</p>
    </hgroup>
  </header>
  if @open_counts.is_empty() {
    <p class="empty">"The office isn't taking requests just now."</p>
    return
  }
  <div class="workspace">
    <div class="card stack">
      <h2>"Where?"</h2>
      <AreaField city={@city.neighborhoods} area={@area} on.change={@picked = value}/>
    </div>
    <form class="card" on.submit={send(form)}>
      <h2>"What?"</h2>
      <label>
        "Count"
        <select value={edit @count_id} required>
          <option value="">"Choose a count"</option>
          for count in @open_counts { <option value={count.id}>{count.details.title}</option> }
        </select>
      </label>
      if @open_counts.first_where(count => count.id == @count_id) is some(count) {
        <p class="muted">{count.details.description}</p>
      }
      <div>
        <label>"What's it for? (optional)" <textarea name="purpose" rows="3"></textarea></label>
        <small class="muted">
          "Only the analysts read this. It helps them offer a useful area."
        </small>
      </div>
      if @published is some(answer) {
        <p class="alert success" role="status">
          <span>
            "This total is already public: {wording.people(answer.people)}"
            if answer.naming.on_map(@city.neighborhoods) != @city.neighborhoods {
              " in {wording.with_new_names(answer.naming, @city.neighborhoods)}"
            }
            ". "
            <a href="/answers/{answer.number}">"See release {answer.number}"</a>
          </span>
        </p>
      }
      <button class="primary" disabled={@published is not none}>"Send the request"</button>
      <small class="muted">
        "If it's released, anyone can read the total. Your name isn't published."
      </small>
    </form>
  </div>
}

// Neighborhoods can be pressed on the map, or found by name.
view AreaField(city: List<Neighborhood>, area: Area, on.change: Area) {
  var search = ""
  live options = city.map(place => combobox.Option { value: "{place.id}", label: place.name })

  <AreaPicker
    label="Choose neighborhoods"
    city={city}
    area={area}
    on.pick={on.change(toggled(area, value))}
  />
  <combobox.MultiSelect
    aria-label="Neighborhoods"
    placeholder="Or type a name"
    chosen={@options.filter(option => area.any(id => option.value == "{id}"))}
    options={@options.filter(option => text_search.contains(option.label, @search))}
    on.search={@search = value}
    on.change={on.change(Set.of(value.filter_map(option => option.value.to_int())))}
  />
  <div class="row">
    <span class="muted" role="status">"{area.size} of {city.size} chosen"</span>
    <button class="ghost small end" on.click={on.change(Set.of(city.map(place => place.id)))}>
      "Whole city"
    </button>
    <button class="ghost small" on.click={on.change(Set())}>"Clear"</button>
  </div>
}
