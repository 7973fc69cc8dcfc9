// The first screen, where anyone can look through the released totals.
import fields
import icons { Icon }
import locale
import extra/data_table
import ../../share/area { Area }
import ../../share/map { Neighborhood }
import ../../src/answers { Answer }
import ../../src/city
import ./city_map { AreaPicker, MiniMap }
import ./layout { Layout }
import ./wording

// `near` is the neighborhood that was pressed on the map, if any.
view AnswersScreen(edit near: Int? = none) at "/" in Layout {
  live city = await Server.city.overview()
  live answers = await Server.answers.list()
  live place = @city.neighborhoods.first_where(it => it.id == @near)
  live shown =
    @answers.filter(answer => if @place is some(place) { answer.area.has(place.id) } else { true })

  <div class="hero">
    <div class="stack">
      <p class="eyebrow">"The city's data request desk"</p>
      <h1>"Ask the city for a number. Small groups stay private."</h1>
      <p class="lead">
        "Choose what to count and where. If the total can be shared without exposing a small group of people, we publish it here for everyone."
      </p>
      <div class="row"><a class="button primary" href="/ask">"Ask for a total"</a></div>
    </div>
    if @city.neighborhoods.is_empty() {
      <p class="empty">"The office hasn't drawn its map yet."</p>
    } else {
      <figure>
        <AreaPicker
          label="Find answers by neighborhood"
          city={@city.neighborhoods}
          area={Set.of(if @place is some(place) { [place.id] } else { [] })}
          on.pick={@near = if @near == value { none } else { value }}
        />
        <figcaption class="muted">
          "Press a neighborhood to see the answers that include it."
        </figcaption>
      </figure>
    }
  </div>
  <section>
    <header>
      <h2>
        "Published answers"
        if @place is some(place) { " that include {place.name}" }
      </h2>
      if @place is not none {
        <button class="ghost" on.click={@near = none}>"Show all"</button>
      }
    </header>
    <AnswerTable answers={@shown} city={@city.neighborhoods}/>
  </section>
  <HowItWorks minimum={@city.minimum}/>
}

// `names` has every neighborhood, so that a search finds those that the row has no room for.
data AnswerRow {
  number: Int,
  title: Text,
  names: Text,
  other_name: Text,
  summary: Text,
  people: Int,
  released_at: Moment,
  area: Area,
}

AnswerRow is fields.Fields

view AnswerTable(answers: List<Answer>, city: List<Neighborhood>) {
  live rows = answers.map(answer => AnswerRow {
    number: answer.number,
    title: answer.title,
    names: wording.in_full(answer.naming),
    other_name: answer.naming.other_name(),
    summary: wording.in_short(answer.naming),
    people: answer.people,
    released_at: answer.released_at,
    area: answer.area,
  })

  live columns = [
    data_table.column("title", "Count", filter: true, cell_class: "wrap"),
    data_table.column("names", "Area", sortable: false, cell_class: "wrap", also_shows: [
      "other_name",
    ]),
    data_table.column("people", "People"),
    data_table.column("number", "Release"),
  ]

  live table = data_table.table(@rows, row => "{row.number}", @columns, default_sort: "-number")

  <data_table.DataTable
    table={@table}
    label="Published answers"
    empty="Nothing has been published here yet."
  >
    view buttons() {
      <a class="button" href="/answers.csv" rel="external" download="">
        <Icon name={icons.download}/>"Download all"
      </a>
    }
    view cell(row, field) {
      match field {
        "title" => <a class="row-link" href="/answers/{row.number}">{row.title}</a>
        "names" => <span class="with-map">
          <MiniMap city={city} area={row.area}/>{row.summary}
        </span>
        "people" => <b class="total">{row.people.with_commas()}</b>
        else => <span class="muted">
          "No. {row.number} · {locale.moment_date(row.released_at)}"
        </span>
      }
    }
  </data_table.DataTable>
}

view HowItWorks(minimum: Int) {
  <section>
    <h2>"Why some totals stay private"</h2>
    <div class="columns reasons">
      <div>
        <Icon name={icons.users}/>
        <h3>"Too few to publish"</h3>
        <p>
          "In a very small group, neighbors can guess who is who. We don't publish a total of fewer than {wording.people(minimum)}."
        </p>
      </div>
      <div>
        <Icon name={icons.circle_minus}/>
        <h3>"Subtraction counts too"</h3>
        <p>
          "If one area has 200 people and a slightly larger one has 201, the two totals point to one person. So we compare each total with those already published."
        </p>
      </div>
      <div>
        <Icon name={icons.maximize_2}/>
        <h3>"A wider area may work"</h3>
        <p>
          "When we can't give you the area that you asked for, we may offer a larger one. It's up to you whether to take it."
        </p>
      </div>
    </div>
  </section>
}
