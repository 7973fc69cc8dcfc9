// The desks that scenes start from.
import server/scenarios { TestClient }
import ./entering { add_count, add_part }
import ./maps { draw_city }

// Draws the city, and adds a count in which Alder has 41 people, Birch 3, Cedar 25, Dale 0 and Elm
// 17. Returns the admin and the count's id.
pub fn open_desk() -> (TestClient, Text) {
  admin = draw_city()
  grants = add_count(admin, "Grants", [41, 3, 25, 0, 17])
  (admin, grants)
}

// Draws the city, and adds "Grants" and "Loans". Returns the admin and their ids.
pub fn open_busy_desk() -> (TestClient, Text, Text) {
  admin = draw_city()
  (admin, add_count(admin, "Grants", [41, 3, 25, 60]), add_count(admin, "Loans", [12]))
}

// Draws the city, and adds "Grants" and its part "Under 65". Returns the admin and their ids.
pub fn open_linked_desk(grants: [Int], under_65: [Int]) -> (TestClient, Text, Text) {
  admin = draw_city()
  whole_id = add_count(admin, "Grants", grants)
  (admin, whole_id, add_part(admin, whole_id, "Under 65", under_65))
}
