// The first screen, which anyone may see.
import ../../src/city
import ./city_map { CityMap }
import ./layout { Layout }

view AnswersScreen() at "/" in Layout {
  live city = await Server.city.overview()

  <h1>"The city, counted"</h1>
  <CityMap city={@city.neighborhoods}/>
}
