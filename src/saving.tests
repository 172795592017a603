import server/scenarios {
  CommandResult, main_host, read_file, read_file_bytes, run_command, write_file,
}
import ./machine { all_files, with_tool }

test "old pages are replaced, unless the command is refused or the key fails" with scenarios {
  with_tool(() => {
    for name in ["p.svg", "k.svg"] { write_file(name, "old") }
    expect run_command("--seed 1 --out k.svg --key k.svg").exit_code == 2
    expect run_command("--seed 1 --out p.svg --key missing/k.svg").exit_code == 1
    expect read_file("p.svg") == "old" and read_file("k.svg") == "old"

    expect run_command("--seed 1 -o p.svg -k k.svg") == CommandResult {}
    expect read_file("p.svg") == run_command("--seed 1 --key new.svg").stdout
    expect read_file("k.svg") == read_file("new.svg")
  })
}

test "no puzzle is printed if its key can't be saved" with scenarios {
  with_tool(() => {
    expect run_command("--seed 1 --key missing/k.svg") == CommandResult {
      exit_code: 1,
      stderr: "widest-pen: \"missing/k.svg\": no such file or folder\n",
    }
  })
}

test "a puzzle that can't be saved leaves the old key, and makes no new one" with scenarios {
  with_tool(() => {
    expect run_command("--seed 7 -o a.svg -k k.svg") == CommandResult {}
    key = read_file("k.svg")
    expect run_command("--seed 8 -o no/a.svg -k k.svg") == CommandResult {
      exit_code: 1,
      stderr: "widest-pen: \"no/a.svg\": no such file or folder\n",
    }

    expect read_file("k.svg") == key

    write_file("pages/notes.txt", "spring\n")
    expect run_command("--seed 8 --text -o pages -k new.svg")
      == CommandResult { exit_code: 1, stderr: "widest-pen: \"pages\": it's a folder\n" }
    expect read_file("new.svg") is none
  })
}

// Each kind of place that an output could name, and the file that's saved there, if any can be.
table Place      | path: Str     | file: Str? {
  old_file       | "old"         | "old"
  new_file       | "new"         | "new"
  link           | "link"        | "linked"
  loose_link     | "loose-link"  | "unmade"
  read_only      | "locked"      | none
  folder         | "folder"      | none
  missing_folder | "missing/new" | none
  inside_a_file  | "old/new"     | none
}

fn make_places(folder: Str) {
  for name in ["old", "linked", "locked", "folder/notes"] { write_file("{folder}/{name}", "old") }
  main_host().edit_disk(disk => with Fs, Disk, FileInfo, FileControl = edit disk {
    {
      file_details.make_symlink("linked", "./{folder}/link")
      file_details.make_symlink("unmade", "./{folder}/loose-link")
      file_details.chmod("./{folder}/locked", 0o444)
    } catch _ {
      panic("the places can be made")
    }
  })
}

// Checks that a run saves both of its files or neither, and changes no other. Returns which it was.
fn saves_both(options: Str, out: Place, key: Place, free_bytes: Int) -> Bool {
  command = "--seed 41 --width 8 --height 8 --herders 3 {options}"
  expect run_command("{command} --out puzzle --key key").exit_code == 0
  for folder in ["puzzles", "keys"] { make_places(folder) }
  main_host().edit_disk(disk => { disk.free_bytes = free_bytes })

  var files = all_files()
  result = run_command("{command} --out puzzles/{out.path} --key keys/{key.path}")
  if result.exit_code == 0 and out.file is some(out_file) and key.file is some(key_file) {
    files["puzzles/{out_file}"] = read_file_bytes("puzzle") else panic("the puzzle was saved")
    files["keys/{key_file}"] = read_file_bytes("key") else panic("the key was saved")
  } else {
    expect result.exit_code == 1 and result.stdout == ""
  }

  expect all_files() == files
  result.exit_code == 0
}

test "wherever its files go, a run saves both or neither" with scenarios {
  set_time_limit(120s)
  (out, key) = (each(Place.all), each(Place.all))
  with_tool(() => {
    expect saves_both("", out, key, free_bytes: 30_000)
      == (out.file is not none and key.file is not none)
  })
}

test "wherever the disk fills up, a run saves both files or neither" with scenarios {
  set_time_limit(120s)
  (options, place) = (each("", "--text"), each(Place.old_file, :new_file))
  free_bytes = 2000 * each(0..15)
  with_tool(() => {
    is_saved = saves_both(options, place, place, free_bytes)
    if free_bytes < 10_000 { expect not is_saved }
  })
}
