// Saves or prints a puzzle and its key, so that a failure doesn't leave one without the other.
//
// A stream, here, is any place that can't be replaced by renaming a file: standard output, a pipe,
// a device or a descriptor such as /dev/fd/3.
import cli
import file_changes
import file_details
import io
import ./clashes { would_share_file }

// The ways to end early that aren't reported as a failure to save.
pub type Stop = same_file | reader_gone

// Nothing has been written when this is found.
type KeyIsStream {}

// With no file, the page is printed.
pub fn write_page(file: cli.File?, page: Str) { io.save_or_print(file?.path(), add => add(page)) }

pub fn write_pair(out: cli.File?, page: Str, key: cli.File, key_page: Str) {
  write_both_or_neither(out, page, key, key_page) catch KeyIsStream(_) {
    // A stream has no draft. The key goes first, so that no puzzle is put out without it.
    write_page(key, key_page)
    write_page(out, page)
  }
}

// Only a failure at the last of the three steps can leave a new puzzle beside an old key.
fn write_both_or_neither(out: cli.File?, page: Str, key: cli.File, key_page: Str) {
  if may_link_to_stream(key.path()) { fail KeyIsStream {} }

  var has_draft = false
  file_changes.save_by_writer(key.path(), draft => {
    // 1. The key goes to a hidden draft. It's synced, so that a full disk shows before step 2.
    has_draft = true
    draft.add(key_page)
    draft.sync()

    // 2. The puzzle is saved or printed. If that fails, the draft is thrown away.
    if out is some(file) and not is_spelled_as_stdout(file) {
      write_page(file, page)

      // Two names for a new file, such as a link and its target, only show as one once it exists.
      if would_share_file(file, key) {
        remove_saved_puzzle(file)
        fail Stop.same_file
      }
    } else {
      // If the reader had gone, write_page would end the program, and leave the draft behind.
      io.write_stdout(page) catch io.Error { reason: :closed, .. } { fail Stop.reader_gone }
    }

    // 3. Once this returns, the draft takes the key's name.
  }) catch io.Error(e) {
    // With a draft, the key isn't a stream, and the failure may be the puzzle's.
    if not has_draft and is_refusal_of_stream(e) { fail KeyIsStream {} }
    fail e
  }
}

// save_by_writer can't be left to spot a link to a standard stream or a descriptor, since it would
// print a warning, and fail with :denied as it does for a read-only file. So this asks
// resolve_link, which is quietly denied any link that a save wouldn't follow. Where a link leads
// doesn't matter: if it's an unsafe one, such as another user's in /tmp, write_page refuses it.
fn may_link_to_stream(path: Path) -> Bool {
  _ = file_details.resolve_link(path) catch io.Error { reason: :denied, .. } { return true }
  false
}

// save_by_writer calls a device or a descriptor :invalid, and a named pipe :not_file.
fn is_refusal_of_stream(error: io.Error) -> Bool { error.reason is :invalid | :not_file }

// These are the only two names that write_page prints for. is_same_file would also match a link to
// standard output, or the file that the shell sent it to, which write_page treats as files.
fn is_spelled_as_stdout(file: cli.File) -> Bool { ["/dev/stdout", "/dev/fd/1"].has(file.text()) }

// If the puzzle was saved through a link, the link stays, since it was there before the run.
fn remove_saved_puzzle(file: cli.File) { io.remove(file_details.resolve_link(file.path())) }
