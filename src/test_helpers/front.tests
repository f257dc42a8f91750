// The folder that the tests of saving use, and plans to put in it.

pub const saved_plan_path = "front/lawn.json"
pub const saved_map_path = "front/numbered-map.txt"

pub const front_json = `{"bag_size": 8, "map": ["H...", "...."], "routes": ["EEESWWWN"]}`

// The same lawn from a backup, with two more routes.
pub const restored_json =
  `{"bag_size": 8, "map": ["H...", "...."], "routes": ["EEESWWWN", "ESWN", "EESWWN"]}`
