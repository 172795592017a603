// Whether an output would land on the map's file, or on the other output, by any of its names.
import cli
import io

// With no `out`, the puzzle goes to standard output.
pub fn would_change_map(map_file: cli.File?, out: cli.File?, key: cli.File?) -> Bool {
  map = map_file?.path() else return false
  if key is some(file) and io.is_same_file(file.path(), map) { return true }
  io.is_same_file(out?.path() else "/dev/stdout", map)
}

// After `2>> FILE`, even a refusal would be added to the map.
pub fn would_log_to_map(map_file: cli.File?) -> Bool {
  map = map_file?.path() else return false
  io.stat(map)?.kind == :file and io.is_same_file("/dev/stderr", map)
}

pub fn would_share_file(out_file: cli.File?, key_file: cli.File?) -> Bool {
  key = key_file?.path() else return false
  out = out_file?.path() else return io.is_same_file("/dev/stdout", key)
  if io.stat(out) is not none or io.stat(key) is not none { return io.is_same_file(out, key) }

  // Files that don't exist yet can only be compared by their paths.
  io.is_within(out, key) and io.is_within(key, out)
}
