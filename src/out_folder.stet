// The rules of the --out folder: which files a run writes there, and what stops it from doing so.
//
// A run is stopped, with no file changed, by the first of these that it meets:
// 1. A file to be written is one of its two inputs.
// 2. A trials.csv or glances.csv to be written may be some other recording.
// 3. A file to be written is write-protected, or isn't an ordinary file.
// `prepare` looks for all three before the fitting, and `save` looks again for the last two. The
// first two fail with a `Refusal`, and the third with an `io.Error`.
import file_details
import io
import ./tables { Used }

pub table Output | file_name: Str {
  listing        | "listing.csv"
  fits           | "fits.csv"
  trials         | "trials.csv"
  glances        | "glances.csv"
}

// Returns the files that a run writes, in the order that they're checked and saved.
fn outputs(save_used: Bool) -> List<Output> {
  if save_used { [:listing, :fits, :trials, :glances] } else { [:listing, :fits] }
}

fn Output.path_in(self, folder: Path) -> Path { "{folder}/{@file_name}" }

pub type Refusal = is_input(Output) | may_be_recording(Output)

pub fn Refusal.message(self) -> Text {
  (output, danger): (Output, Str) = match self {
    :is_input(output) => (output, "is an input")
    :may_be_recording(output) => (output, "may be a recording")
  }

  "{output.file_name} in the --out folder {danger}, and would be overwritten"
}

// Makes the folder, and finds out before the long work whether its results can be saved.
pub fn prepare(folder: Path, trials: Path, glances: Path, save_used: Bool) {
  io.make_folders(folder)
  check_not_an_output(trials, folder, save_used)
  check_not_an_output(glances, folder, save_used)

  // Without the lock, what another run is saving could look like a recording.
  _lock = io.lock("{folder}/")
  check_old_files(folder, save_used)
}

pub data Results { listing: Text, fits: Text, used: Used? }

fn Results.text_of(self, output: Output) -> Str {
  match (output, @used) {
    (:listing, _) => @listing
    (:fits, _) => @fits
    (:trials, some(used)) => used.trials
    (:glances, some(used)) => used.glances
    (:trials | :glances, none) => panic("those are only written with --save-used")
  }
}

pub fn save(folder: Path, results: Results) {
  spec listing = Output.listing.path_in(folder)
  spec fits = Output.fits.path_in(folder)
  spec trials = Output.trials.path_in(folder)
  spec glances = Output.glances.path_in(folder)

  claim before io.save(path, _) {
    path == listing
      or path == fits
      or results.used is not none and (path == trials or path == glances)
  }

  // Rule 7. The used trials and glances replace only empty files, or ones that were saved earlier.
  claim before io.save(_, _) {
    results.used is none
      or has_saved_header(trials) returned true
      or has_contents(trials) returned false and has_contents(glances) returned false
  }

  // Rule 7. No file is touched unless all of them may be replaced.
  claim before io.save(_, _) {
    was_found_writable(listing)
      and was_found_writable(fits)
      and (results.used is none or was_found_writable(trials) and was_found_writable(glances))
  }

  claim if succeeds {
    io.save(listing, results.listing) returned _ and io.save(fits, results.fits) returned _
  }

  // Each of these two ends up with its own text.
  claim if succeeds and results.used is some(used) and trials != glances {
    (last io.save(trials, text) returned _ and text == used.trials)
      and (last io.save(glances, other) returned _ and other == used.glances)
  }

  // The folder is checked again, since it may have changed during the long work.
  save_used = results.used is not none
  _lock = io.lock("{folder}/")
  check_old_files(folder, save_used)

  // The other old results are emptied before the listing is replaced, so that a run that's stopped
  // can't leave them beside it. Removing them would lose their permissions. The glances go first
  // and come back last, since only the trials' header shows that they aren't a recording.
  written = outputs(save_used)
  for output in reverse written[1..] { io.save(output.path_in(folder), "") }
  for output in written { io.save(output.path_in(folder), results.text_of(output)) }
}

// Fails if a file to be written is this input, under any name.
fn check_not_an_output(input: Path, folder: Path, save_used: Bool) {
  for output in outputs(save_used) {
    if io.is_same_file(output.path_in(folder), input) { fail Refusal.is_input(output) }
  }
}

// Fails unless whatever now has the name of a file to be written may be replaced.
fn check_old_files(folder: Path, save_used: Bool) {
  if save_used { check_no_recording(folder) }
  for output in outputs(save_used) { check_writable(output.path_in(folder)) }
}

// These two names are likely ones for recordings, even if the run was given others.
fn check_no_recording(folder: Path) {
  trials = Output.trials.path_in(folder)
  if has_contents(trials) {
    if not has_saved_header(trials) { fail Refusal.may_be_recording(:trials) }
  } else if has_contents(Output.glances.path_in(folder)) {
    fail Refusal.may_be_recording(:glances)
  }
}

fn has_contents(path: Path) -> Bool {
  io.stat(path) is some(found) and found.kind is :file and found.size > 0
}

fn has_saved_header(path: Path) -> Bool {
  header = tables.trials_header.join(",")
  file = io.open(path)
  file.read_exact(0, min(file.size(), header.size + 1)) is some(start)
    and start.cut('\n').0 == header
}

const owner_may_write = 0o200

// Fails unless the file is missing, or is an ordinary one that isn't write-protected.
fn check_writable(path: Path) {
  claim if succeeds { was_found_writable(path) }

  found = file_details.metadata(path, follow: false) else return
  match found.kind {
    :file => {}
    :folder => fail io.error(path, :is_folder)
    :link => fail io.error(path, :link)
    else => fail io.error(path, :not_file)
  }

  // The system lets root write any file, but only it can say whether someone else may.
  if (found.mode & owner_may_write) == 0 { fail io.error(path, :denied) }
  _ = io.open_to_write(path, create: false)
}

// The system said that it's missing, or is a file that its owner may write. The claims hold
// `check_writable` to this, so the two share nothing, not even the mode's bit.
spec fn was_found_writable(path: Path) -> Bool {
  any file_details.metadata(seen, _) returned found {
    seen == path and if found is some(file) { file.kind is :file and (file.mode & 0o200) != 0 }
  }
}
