// Where an admin draws the map and sets the minimum.
import calls
import editing { Draft }
import icons { Icon }
import router
import widgets/dialog
import widgets/toasts
import ../../share/map { Neighborhood, Tile }
import ../../src/city
import ../../src/sample
import ./honeycomb { Honeycomb }
import ./layout { Field, Layout }

view CityScreen() at "/city" in Layout {
  live city = await Server.city.for_admin()
  var open_tile: Tile? = none
  var moving: Neighborhood? = none

  fn place_on(tile: Tile) -> Neighborhood? {
    @city.neighborhoods.first_where(place => place.tile == tile)
  }

  action press(tile: Tile) {
    skip if running

    if @moving is some(moving) {
      await Server.city.move_to(moving.id, tile)
      @moving = none
    } else {
      @open_tile = tile
    }
  }

  <title>"City settings"</title>
  <header>
    <hgroup>
      <h1>"City settings"</h1>
      <p>"The map that people choose from, and the smallest group that may be published."</p>
    </hgroup>
    <a class="button" href="/people"><Icon name={icons.users}/>"People"</a>
  </header>
  <div class="workspace">
    <div class="card stack">
      <h2>{@city.neighborhoods.size.with_noun("neighborhood", "neighborhoods")}</h2>
      if @moving is some(moving) {
        <p class="alert primary row" role="status">
          "Choose an empty tile for {moving.name}."
          <button class="small end" on.click={@moving = none}>"Leave it"</button>
        </p>
      } else {
        <p class="muted">
          "Press an empty tile to add a neighborhood. Put neighbors side by side, since wider areas are suggested from the tiles nearby."
        </p>
      }
      <Honeycomb label="Map of the city" tiles={map.with_room_to_grow(@city.neighborhoods)}>
        view tile(spot) {
          <TileButton spot={spot} place={place_on(spot)} on.click={press(spot)}/>
        }
      </Honeycomb>
    </div>
    <div class="stack">
      if @city.neighborhoods.is_empty() { <SampleOffer/> }
      <MinimumForm minimum={@city.minimum}/>
    </div>
  </div>
  if @open_tile is some(tile) {
    <dialog.Dialog aria-label="Neighborhood" on.close={@open_tile = none}>
      if place_on(tile) is some(place) {
        <PlaceEditor place={place} on.move={@moving = place} on.close={@open_tile = none}/>
      } else {
        <NewPlaceForm tile={tile} on.close={@open_tile = none}/>
      }
    </dialog.Dialog>
  }
}

view TileButton(spot: Tile, place: Neighborhood?, ...button) {
  <button
    class="tile"
    class.vacant={place is none}
    aria-label={if place is none { "Row {spot.row + 1}, tile {spot.column + 1}" }}
    ...
  >
    if place is some(found) { {found.name} } else { <Icon name={icons.plus}/> }
  </button>
}

view NewPlaceForm(tile: Tile, on.close) {
  <form
    on.submit={
      await Server.city.add(tile, form)
      await on.close()
    }
  >
    <h2>"Add a neighborhood"</h2>
    <Field label="Name" name="name" required autocomplete="off" autofocus/>
    <footer>
      <button class="primary">"Add"</button>
      <button type="button" on.click={on.close()}>"Cancel"</button>
    </footer>
  </form>
}

view PlaceEditor(place: Neighborhood, on.move, on.close) {
  live decision = calls.deciding_on(place)
  var draft = Draft.of(place.name)

  action remove() {
    skip if running

    detail = "Any figures that were entered for it will be lost."
    if await dialog.confirm(
      "Remove {place.name}?",
      detail,
      accept: "Remove it",
      is_destructive: true,
    ) {
      await Server.city.remove(@decision.seen)
      await on.close()
    }
  }

  <form
    edits={edit @draft}
    key={place.id}
    on.submit={
      await Server.city.rename(place.id, form)
      await on.close()
    }
  >
    <h2>{place.name}</h2>
    <Field label="Name" value={edit @draft} required autocomplete="off" autofocus/>
    <footer>
      <button class="primary">"Rename"</button>
      <button
        type="button"
        on.click={
          on.move()
          on.close()
        }
      >
        "Move"
      </button>
      <button type="button" class="ghost danger" on.click={remove()}>"Remove"</button>
    </footer>
  </form>
}

view MinimumForm(minimum: city.Minimum) {
  var draft = Draft.of(minimum)

  <form
    class="card"
    edits={edit @draft}
    key={1}
    on.submit={
      await Server.city.set_minimum(form)
      toasts.show("The minimum has been saved.", kind: :success)
    }
  >
    <h2>"The minimum"</h2>
    <Field
      label="Fewest people in a total or a difference"
      inputmode="numeric"
      value={edit @draft}
    />
    <p class="muted">"It applies to releases from now on. What's already published stays up."</p>
    <footer><button class="primary">"Save the minimum"</button></footer>
  </form>
}

view SampleOffer() {
  action load() {
    skip if running

    detail = "Published totals can't be removed, so don't do this on the office's real server."
    if await dialog.confirm("Load made-up data?", detail, accept: "Load it") {
      await Server.sample.load()
      router.push("/desk")
    }
  }

  <div class="card stack">
    <h2>"Just trying it out?"</h2>
    <p class="muted">
      "The sample has a map, three counts, some releases and a few requests to decide."
    </p>
    <div class="row"><button on.click={load()}>"Load a sample city"</button></div>
  </div>
}
