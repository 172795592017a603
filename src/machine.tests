// Runs the whole command on a simulated machine.
import server/scenarios { CommandResult, main_host, run_command, write_file }
import ./main

pub fn with_tool(scene: fn()) { scenarios.run(main.main, autostart: false, scene) }

pub fn run_on(map: Str, options: Str) -> CommandResult {
  write_file("map.txt", map)
  run_command("--map map.txt {options}")
}

pub fn all_files() -> Map<Text, List<u8>> { main_host().edit_disk(disk => copy disk.files) }
