// Writes a single puzzle's pages or a set's files, and says why if it can't.
//
// This is a part of main, and not a module, since package.stet lets only main use ports.

part of main

import file_changes
import file_details

const closed_pipe_code: u8 = 141  // A shell gives this for a program that a closed pipe ended.

// Why a single puzzle's pages weren't written.
type Unwritten = puzzle(io.Error) | key(io.Error) | pages(io.Error) | shared_file | closed_pipe

// What was at a path before this run. An open file can still be read once it has been replaced.
type Earlier { stat: io.Stat?, opened: io.File? }

fn report_unwritten(why: Unwritten) -> u8 {
  match why {
    :puzzle(reason) => io.report(3, "bank-shot: can't write the puzzle: {reason}")
    :key(reason) => io.report(3, "bank-shot: can't write the key: {reason}")
    :pages(reason) => io.report(3, "bank-shot: can't write the pages: {reason}")
    :shared_file => io.report(2, "bank-shot: the puzzle and its key can't go to the same file")
    :closed_pipe => closed_pipe_code
  }
}

fn refuse_shared_file(out: Path?, key_file: Path) {
  is_shared = share_a_file(out, key_file) catch e { fail Unwritten.pages(e) }
  if is_shared { fail Unwritten.shared_file }
}

fn share_a_file(out: Path?, key_file: Path) -> Bool {
  if out is some(file) { return io.is_same_file(file, key_file) }

  // The key may follow a printed puzzle down a pipe or a terminal, since that loses neither.
  io.is_same_file("/dev/stdout", key_file) and io.stat(key_file)?.kind == :file
}

// Prints the puzzle if there's no file for it.
fn write_puzzle(out: Path?, page: Str) {
  io.save_or_print(out, add => add(page)) catch e { fail Unwritten.puzzle(e) }
}

// A run that can't write both pages changes neither's file.
//
// The key is written while the puzzle is still a draft, so nothing is replaced until there has been
// room for both. A rename or a sync can still fail after that, and then the files are put back.
fn write_both(out: Path?, page: Str, key_file: Path, key_page: Str) {
  old_puzzle = remember(out) catch e { fail Unwritten.puzzle(e) }
  old_key = remember(key_file) catch e { fail Unwritten.key(e) }

  {
    if out is some(file) and write_both_by_draft(file, page, key_file, key_page) { return }

    // A pipe or a device can't have a draft, so the puzzle goes straight to it.
    write_puzzle(out, page)
    write_key(out, key_file, key_page)
  } catch e {
    if out is some(file) {
      put_back(file, page, old_puzzle) catch why { log_not_put_back(why) }
    }

    put_back(key_file, key_page, old_key) catch why { log_not_put_back(why) }
    fail e
  }
}

// Writes the puzzle to a hidden draft, writes the key, and then renames the draft over `out`.
// Returns false, having written nothing, if `out` can't have a draft.
fn write_both_by_draft(out: Path, page: Str, key_file: Path, key_page: Str) -> Bool {
  // std can refuse the rename for the same reasons as it refuses a draft. Starting again then would
  // write the key twice, so the two have to be told apart.
  var is_key_written = false

  // A link is resolved first, or std would log a refusal of one that leads to standard output.
  file_changes.save_by_writer(file_details.resolve_link(out), draft => {
    draft.add(page) catch e { fail Unwritten.puzzle(e) }
    draft.sync() catch e { fail Unwritten.puzzle(e) }
    write_key(out, key_file, key_page)
    is_key_written = true
  }) catch io.Error(e) {
    if is_key_written or not may_be_a_stream(e) { fail Unwritten.puzzle(e) }
    return false
  }

  true
}

// Whether std may have refused a draft only because the path isn't an ordinary file. Any other
// error, such as a full disk, means that the puzzle can't be saved.
fn may_be_a_stream(refusal: io.Error) -> Bool {
  match refusal.reason {
    :not_file => true  // It's a named pipe.
    :invalid => true   // It's in /dev, as /dev/stdout and /dev/null are.

    // It's a link to standard output or standard error. Or else it's a file that may not be
    // replaced, which `write_puzzle` is then refused too.
    :denied => true
    else => false
  }
}

fn write_key(out: Path?, key_file: Path, key_page: Str) {
  save_or_print_key(key_file, key_page) catch io.Error(e) { fail Unwritten.key(e) }

  // If the key's file is new, it couldn't be recognized under another name until now.
  is_shared = share_a_file(out, key_file) catch e { fail Unwritten.key(e) }
  if is_shared { fail Unwritten.shared_file }
}

fn save_or_print_key(path: Path, page: Str) {
  is_pipe = io.stat(path)?.kind is some(:pipe | :socket)
  if not (is_pipe and io.is_same_file("/dev/stdout", path)) {
    return io.save_or_print(path, add => add(page))
  }

  // At a closed pipe, `save_or_print` would end the program, and leave the puzzle's draft behind.
  io.write_stdout(page) catch io.Error { reason: :closed, .. } { fail Unwritten.closed_pipe }
}

fn remember(file: Path?) -> Earlier {
  path = file else return Earlier { stat: none, opened: none }
  stat = io.stat(path)
  if stat?.kind != :file { return Earlier { stat, opened: none } }

  // A file that can't be read may still be replaced.
  Earlier { stat, opened: io.open(path) catch io.Error { reason: :denied, .. } { none } }
}

// Undoes the save of a page, if there was one. It doesn't sync, since that may be what's failing.
fn put_back(path: Path, page: Str, earlier: Earlier) {
  now = io.stat(path) else return
  if earlier.stat is some(was) and was.is_same_file(now) { return }
  if io.read(path) != page.bytes { return }  // It's not this run's to undo.

  if earlier.stat is none {
    return io.remove(file_details.resolve_link(path), durable: false)
  }

  opened = earlier.opened else fail io.error(path, :denied)
  io.save(path, opened.read_all(), durable: false)
}

fn log_not_put_back(reason: io.Error) {
  Log.line("bank-shot: can't put a file back as it was: {reason}")
}

fn is_new_or_empty(folder: Path) -> Bool {
  found = io.stat(folder) else return not io.exists(folder)  // It may be a broken link.
  found.kind == :folder and io.list_names(folder).is_empty()
}

// Of two runs that both found the folder empty, only one can save the first file, so they don't
// mix. The other saves nothing, and returns false.
fn save_set(folder: Path, files: [bundle.File]) -> Bool {
  io.make_folders(folder)
  for i, file in files {
    io.save_new("{folder}/{file.name}", file.contents) catch e {
      if i == 0 and e.reason is :exists { return false }
      fail e
    }
  }

  true
}

fn refuse_folder() -> u8 {
  io.report(
    2,
    "bank-shot: --dir must be empty or a new folder, since old keys mustn't end up beside new sheets",
  )
}

fn report_incomplete(reason: io.Error) -> u8 {
  io.report(3, "bank-shot: the set is incomplete: {reason}")
}
