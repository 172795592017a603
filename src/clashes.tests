import file_details
import server/scenarios { main_host, read_file, run_command }
import ./machine { all_files, with_tool }

test "the puzzle can't be saved over its key" with scenarios {
  seed = each("", "--seed 7")
  with_tool(() => {
    result = run_command("{seed} --out a.svg --key ./a.svg")
    expect result.exit_code == 2 and result.stderr.contains("can't go to the same file")
    expect result.stdout == "" and read_file("a.svg") is none
  })
}

test "the puzzle can't be saved over a new key through a link" with scenarios {
  with_tool(() => {
    main_host().edit_disk(disk => with Fs, Disk, FileInfo, FileControl = edit disk {
      file_details.make_symlink("k.svg", "link.svg") catch _ { panic("the link can be made") }
    })

    result = run_command("--seed 1 --out link.svg --key k.svg")
    expect result.exit_code == 2 and result.stderr.contains("can't go to the same file")
    expect all_files().is_empty()
  })
}

test "on a disk that ignores case, the puzzle can't be saved over its key" with scenarios {
  with_tool(() => {
    main_host().edit_disk(disk => { disk.ignores_case = true })
    result = run_command("--seed 1 --out a.svg --key A.svg")
    expect result.exit_code == 2 and result.stderr.contains("can't go to the same file")
    expect all_files().is_empty()
  })
}
