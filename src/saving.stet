// Saves a plan's files in a folder, all or none. Only this module changes anything on the disk.
//
// The new files are all written as hidden drafts before an old one is touched, so a full disk can't
// cost the last plan. Then the old files become hidden backups, and the drafts take their places.
import io

pub data File { name: Text, contents: Text }

pub type Problem =
  | overwrites_site(name: Text)
  | not_saved(cause: io.Error, is_left_hidden: Bool)  // The old files may still be backups.
  | failed_after_saving(cause: io.Error)

pub fn Problem.message(self) -> Text {
  match self {
    :overwrites_site(name) => "saving {name} would overwrite the site file"
    :not_saved(cause, is_left_hidden) => {
      advice = ". The next save puts back any old files that are hidden"
      "the plan wasn't saved: {cause}{if is_left_hidden { advice } else { "" }}"
    }
    :failed_after_saving(cause) => "the plan was saved, but the disk then failed: {cause}"
  }
}

// A file with its place in the folder, and the hidden names of its new and old versions.
type Output { file: read File, path: Path, draft: Path, backup: Path }

fn Output.new(folder: Path, file: File) -> Output {
  Output {
    file,
    path: "{folder}/{file.name}",
    draft: "{folder}/.{file.name}.rackplan-new",
    backup: "{folder}/.{file.name}.rackplan-old",
  }
}

// `site` is the site file, which may be in the folder too.
pub fn save(folder: Path, files: [File], site: Path) {
  outputs = files.map(file => Output(folder, file))
  _lock = prepare(folder, outputs, site) catch io.Error(cause) {
    fail Problem.not_saved(cause, is_left_hidden: false)
  }

  replace_files(folder, outputs) catch cause {
    is_restored = try_to_restore(folder, outputs)
    fail Problem.not_saved(cause, is_left_hidden: not is_restored)
  }

  finish_or_roll_back(folder, outputs) catch cause { fail Problem.failed_after_saving(cause) }
}

// Returns the folder's lock, which keeps a second run from mixing its files in.
fn prepare(folder: Path, outputs: [Output], site: Path) -> io.Lock {
  io.make_folders(folder)
  lock = io.lock("{folder}/")
  check_site_is_safe(outputs, site)
  finish_or_roll_back(folder, outputs)  // An earlier run may have been cut short.
  lock
}

fn check_site_is_safe(outputs: [Output], site: Path) {
  for output in outputs {
    if [output.path, output.draft, output.backup].any(path => io.is_same_file(path, site)) {
      fail Problem.overwrites_site(output.file.name)
    }
  }
}

fn replace_files(folder: Path, outputs: [Output]) {
  for output in outputs { write_draft(folder, output) }
  switch_to_drafts(outputs)
}

// `io.save` would add a hidden file of its own, which `remove_hidden_files` wouldn't know of.
fn write_draft(folder: Path, output: Output) {
  draft = io.create_new(output.draft, replacing: none)
  draft.add(output.file.contents)
  draft.sync()
  io.sync(folder)
}

// The old files all go before any new one comes. A run that's cut short may then leave some hidden,
// but never one plan's drawings beside another's packing list.
fn switch_to_drafts(outputs: [Output]) {
  for output in outputs {
    if io.stat(output.path)?.kind == :folder {
      io.remove(output.path)  // This fails if there's anything in it.
    } else if io.exists(output.path) {
      io.rename(output.path, output.backup)
    }
  }

  // The last move can't be undone, so it mustn't fail once it's made. `finish_or_roll_back` syncs
  // it.
  for i, output in outputs {
    io.rename(output.draft, output.path, durable: i < outputs.size - 1)
  }
}

// Returns whether the old files are back. A disk that can no longer sync may still manage that.
fn try_to_restore(folder: Path, outputs: [Output]) -> Bool {
  for durable in [true, false] {
    finish_or_roll_back(folder, outputs, durable) catch _ { continue }
    return true
  }

  false
}

// Ends a save, wherever it has got to, with one whole plan and no hidden files. Drafts are made and
// put in place in order, so while the last one is there, the new plan isn't whole and the old one
// comes back. This can be cut short too, and run again.
fn finish_or_roll_back(folder: Path, outputs: [Output], durable: Bool = true) {
  if durable { io.sync(folder) }
  if io.exists(outputs[outputs.size - 1].draft) { roll_back(outputs, durable) }
  remove_hidden_files(outputs, durable)
}

// Undoes `switch_to_drafts`, however far it got.
fn roll_back(outputs: [Output], durable: Bool) {
  for output in outputs {
    if io.exists(output.path) and not io.exists(output.draft) {
      io.rename(output.path, output.draft, durable)
    }
  }

  for output in outputs {
    if io.exists(output.backup) { io.rename(output.backup, output.path, durable) }
  }
}

// The last draft goes first, or the old files could be taken for new ones that were put in place.
fn remove_hidden_files(outputs: [Output], durable: Bool) {
  for output in reverse outputs {
    for path in [output.draft, output.backup] {
      if io.exists(path) { io.remove(path, durable) }
    }
  }
}
