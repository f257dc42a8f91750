// Things that can get in the way of a save, on the simulated machine. Its disk enforces permissions
// even for root.
import file_details
import io
import server/scenarios { write_file }
import ./front { restored_json, saved_map_path, saved_plan_path }

pub type Obstacle =
  | read_only_map
  | read_only_lawn
  | read_only_folder
  | size_limit
  | linked_lawn
  | denied_map
  | overwritten

pub fn put_up(obstacle: Obstacle) {
  match obstacle {
    :read_only_map => file_details.chmod(saved_map_path, 0o444)
    :read_only_lawn => file_details.chmod(saved_plan_path, 0o444)
    :read_only_folder => file_details.chmod("front", 0o555)
    :size_limit => scenarios.main_host().edit_disk(disk => disk.max_file_size = 0)
    :linked_lawn => {
      io.rename(saved_plan_path, "front/real.json")
      file_details.make_symlink("real.json", saved_plan_path)
    }
    :denied_map => scenarios.main_host().edit_disk(disk => disk.denied = [saved_map_path])
    :overwritten => write_file(saved_plan_path, restored_json)
  }
}
