// The map in a scene.
import calls { Edit }
import server/scenarios { TestClient }
import ../../share/map { column_count, NeighborhoodName, Tile }
import ../city
import ./accounts { signed_in }

// The scenes' city is one row of five neighborhoods, and these are their ids.
pub const alder = 1
pub const birch = 2
pub const cedar = 3
pub const dale = 4
pub const elm = 5

// Draws that city, and returns the admin.
pub fn draw_city() -> TestClient { draw_map(["Alder", "Birch", "Cedar", "Dale", "Elm"]) }

// Draws these neighborhoods row by row, with ids from 1, and returns the admin.
pub fn draw_map(names: [Text]) -> TestClient {
  admin = signed_in("admin")
  for at, name in names {
    admin.send(Server.city.add(Tile { column: at % column_count, row: at / column_count }, name))
  }

  admin
}

pub fn rename_to(admin: TestClient, id: Int, name: NeighborhoodName) {
  was = admin.send(Server.city.overview()).neighborhoods.first_where(it => it.id == id)?.name
  _ = admin.send(Server.city.rename(id, Edit.of(was else panic("it's not on the map"), name)))
}
