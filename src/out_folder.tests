// What stops a run from saving, and what it leaves behind. All but one of these run the real main.
import file_details
import system { FakeDisk }
import server/scenarios { CommandResult, check_concurrent, read_file, run_command, write_file }
import ./main {
  glances, quick, refusal, run_on, saved_header, saved_rows, saved_trials, trials, with_recordings,
}
import ./runs/flat_runs { files_for, flat, flat_report, rows_of }

const result_names: List<Text> = ["listing.csv", "fits.csv", "trials.csv", "glances.csv"]

const ann_rows = rows_of("ann", [(7, 4), (3, 5), (8, 1), (2, 4)])
const all_rows = ann_rows + rows_of("bob", [(6, 2), (1, 3), (9, 4), (2, 7)])

// Returns what each of the results' files holds.
fn results() -> List<Text?> { result_names.map(name => read_file("out/{name}")) }

fn not_saved_earlier(name: Str) -> CommandResult {
  refusal("{name} in the --out folder may be a recording, and would be overwritten")
}

fn set_mode(name: Str, mode: Int) {
  scenarios.main_host().edit_disk(disk => {
    with Fs, Disk, FileInfo, FileControl = edit disk { file_details.chmod("out/{name}", mode) }
  })
}

fn mode_of(name: Str) -> Int? {
  scenarios.main_host().edit_disk(disk => {
    with Fs, Disk, FileInfo, FileControl = edit disk {
      file_details.metadata("out/{name}", follow: false)?.mode
    }
  })
}

// What can stand in the way of a save.
type Obstacle = write_protected(mode: Int) | write_protected_as_root | folder | link

fn obstruct(name: Str, obstacle: Obstacle) {
  if obstacle is :folder | :link { scenarios.remove_file("out/{name}") }
  match obstacle {
    :write_protected(mode) => set_mode(name, mode)
    :write_protected_as_root => {
      set_mode(name, 0o444)
      scenarios.main_host().edit_disk(disk => { disk.ignores_modes = true })
    }
    :folder => write_file("out/{name}/note.txt", "This is a folder.\n")
    :link => scenarios.main_host()
      .run_function(() => { file_details.make_symlink("kept.csv", "out/{name}") })
  }
}

// Inputs

test "a recording is never overwritten" with scenarios {
  name = each("listing.csv", "fits.csv")
  (arguments, contents) = each(("{name} g.csv", trials), ("t.csv {name}", glances))
  with_recordings(() => {
    write_file(name, contents)
    expect run_command("{arguments} -o . {quick}")
      == refusal("{name} in the --out folder is an input, and would be overwritten")
    expect read_file(name) == contents
  })
}

test "an input among the results is refused, even with nobody to fit" with scenarios {
  with_recordings(() => {
    write_file("out/fits.csv", glances)
    expect run_command("t.csv out/fits.csv --out out")
      == refusal("fits.csv in the --out folder is an input, and would be overwritten")
  })
}

test "a recording with a saved file's name is kept, with --save-used or without" with scenarios {
  name = each("trials.csv", "glances.csv")
  (arguments, contents) = each(("{name} g.csv", trials), ("t.csv {name}", glances))
  with_recordings(() => {
    write_file(name, contents)
    expect run_command("{arguments} -o . {quick} --save-used")
      == refusal("{name} in the --out folder is an input, and would be overwritten")
    expect read_file("listing.csv") is none
    expect run_command("{arguments} -o . {quick}").exit_code == 0
    expect read_file(name) == contents
  })
}

// Other recordings

test "--save-used replaces only what's empty or was saved earlier" with scenarios {
  (old_trials, is_saved): (Text?, Bool) = each(
    (saved_trials, true),
    (saved_header, true),
    ("{saved_header}\nanything", true),
    (none, false),
    ("", false),
    ("\n", false),
    (trials, false),
    (saved_header.trim_suffix("s"), false),
    ("{saved_header},room\n", false),
    ("{saved_header}\r\n", false),
    ("\n{saved_trials}", false),
    ("\u{feff}{saved_trials}", false),
    (saved_trials.upper_ascii(), false),
  )
  old_glances: Text? = each(none, "", "\n", glances)
  with_recordings(() => {
    write_file("out/fits.csv", "participant\nann\n")
    if old_trials is some(text) { write_file("out/trials.csv", text) }
    if old_glances is some(text) { write_file("out/glances.csv", text) }
    before = results()
    result = run_command("t.csv g.csv -o out --save-used")
    if is_saved or (old_trials else "") == "" and (old_glances else "") == "" {
      expect result.exit_code == 1 and read_file("out/trials.csv") == "{saved_header}\n"
      expect read_file("out/glances.csv") == "participant,trial,side,start_ms,end_ms\n"
    } else {
      name = if (old_trials else "") == "" { "glances.csv" } else { "trials.csv" }
      expect result == not_saved_earlier(name) and results() == before
    }
  })
}

test "recordings aren't replaced by the used trials of a filtered copy" with scenarios {
  (all_trials, all_glances) = files_for(all_rows)
  (ann_trials, ann_glances) = files_for(ann_rows)
  with_recordings(() => {
    write_file("out/trials.csv", all_trials)
    write_file("out/glances.csv", all_glances)
    expect run_on(ann_trials, ann_glances, "{flat} --save-used") == not_saved_earlier("trials.csv")
    expect read_file("out/trials.csv") == all_trials and read_file("out/glances.csv") == all_glances
    expect run_command("out/trials.csv out/glances.csv -o out {flat}")
      == CommandResult { stdout: flat_report(all_rows) }

    write_file("out/trials.csv", "")
    expect run_on(ann_trials, ann_glances, "{flat} --save-used") == not_saved_earlier("glances.csv")
    expect read_file("out/glances.csv") == all_glances
  })
}

test "a recording that arrives during the fitting is kept"
    with Fs, Disk, FileInfo, FileControl = FakeDisk.new() {
  prepare("out", "t.csv", "g.csv", save_used: true)
  Fs.files["out/{each("trials.csv", "glances.csv")}"] = copy trials.bytes
  before = copy Fs.files
  texts = Results { listing: "listing", fits: "fits", used: Used { trials: "a", glances: "b" } }
  expect save("out", texts) fails :may_be_recording(_)
  expect Fs.files == before
}

test "a possible recording is refused before any file is found write-protected" with scenarios {
  (recording, name) = (each("trials.csv", "glances.csv"), each(result_names))
  with_recordings(() => {
    write_file("out/{name}", "")
    write_file("out/{recording}", "another study")
    set_mode(name, 0o444)
    before = results()
    expect run_command("t.csv g.csv -o out --save-used") == not_saved_earlier(recording)
    expect results() == before
  })
}

// Files that can't be written

test "a folder that can't be made is reported" with scenarios {
  with_recordings(() => {
    expect run_command("t.csv g.csv -o t.csv/out {quick}").exit_code == 3
  })
}

test "if any file to be written can't be replaced, it's named and none is touched" with scenarios {
  name = each(result_names)
  obstacle = each(
    Obstacle.write_protected(0o444),
    :write_protected(0o464),
    :write_protected_as_root,
    :folder,
    :link,
  )
  (fitting, exit_code) = each(("", 1), (quick, 0))
  saving = each("", "--save-used")
  others: List<Text> = each(result_names, ["trials.csv", "glances.csv"])
  with_recordings(() => {
    for earlier in others + [name, "kept.csv"] { write_file("out/{earlier}", saved_trials) }
    obstruct(name, obstacle)

    // Without the trials' header, these glances would be taken for a recording.
    if name == "trials.csv" and obstacle is :folder { write_file("out/glances.csv", "") }
    (texts, modes) = (results(), result_names.map(mode_of))
    result = run_command("t.csv g.csv -o out {fitting} {saving}")
    if saving == "" and (name == "trials.csv" or name == "glances.csv") {
      expect result.exit_code == exit_code and results()[2..] == texts[2..]
    } else {
      expect result.exit_code == 3 and result.stderr.contains(name) and result.stdout == ""
      expect results() == texts
    }

    for at, mode in modes {
      if mode is not none { expect mode_of(result_names[at]) == mode }
    }

    expect read_file("out/kept.csv") == saved_trials
  })
}

test "write-protected results are kept, and the first is named" with scenarios {
  names: List<Text> = each(["listing.csv", "fits.csv"], ["fits.csv"])
  with_recordings(() => {
    expect run_command("t.csv g.csv -o out {quick}").exit_code == 0
    for name in names { set_mode(name, 0o444) }
    before = results()
    result = run_command("t.csv g.csv -o out {quick} --seed 2")
    expect result.exit_code == 3 and result.stderr.contains(names[0]) and results() == before
  })
}

test "a file of used trials or glances that can't be written is reported" with scenarios {
  name = each("trials.csv", "glances.csv")
  with_recordings(() => {
    write_file("out/{name}/note.txt", "This is a folder.\n")
    result = run_command("t.csv g.csv -o out {flat} --save-used")
    expect result.exit_code == 3 and result.stderr.contains(name) and result.stdout == ""
    expect read_file("out/{name}/note.txt") == "This is a folder.\n"
  })
}

test "a folder called glances.csv doesn't cost the trials that were saved" with scenarios {
  (ann_trials, ann_glances) = files_for(ann_rows)
  (_, all_glances) = files_for(all_rows)
  with_recordings(() => {
    write_file(
      "out/trials.csv",
      "{saved_header}\n" + all_rows.lines().map(row => "{row},fitted\n").join(""),
    )
    write_file("out/glances.csv/note.txt", "This is a folder.\n")
    result = run_on(ann_trials, ann_glances, "{flat} --save-used")
    expect result.exit_code == 3 and result.stderr.contains("glances.csv") and result.stdout == ""
    write_file("all.csv", all_glances)
    expect run_command("out/trials.csv all.csv -o again {flat}")
      == CommandResult { stdout: flat_report(all_rows) }
  })
}

test "every file that's replaced keeps its permissions" with scenarios {
  mode = each(0o600, 0o640, 0o666)
  (options, exit_code, replaced): (Str, u8, List<Text>) =
    each(("--save-used", 1, result_names), (quick, 0, ["fits.csv"]))
  with_recordings(() => {
    for name in replaced {
      write_file("out/{name}", saved_trials)
      set_mode(name, mode)
    }

    expect run_command("t.csv g.csv -o out {options}").exit_code == exit_code
    for name in replaced {
      expect read_file("out/{name}") != saved_trials and mode_of(name) == mode
    }
  })
}

// Races and faults

test "two runs at once leave the files of one of them" with scenarios {
  set_time_limit(120s)
  with_recordings(() => {
    check_concurrent("t.csv g.csv -o out {quick}", "t.csv g.csv -o out --min-trials 20")
  })
}

test "two runs at once leave the used trials and glances of one of them" with scenarios {
  set_time_limit(120s)
  with_recordings(() => {
    check_concurrent("t.csv g.csv -o out {quick} --save-used", "t.csv g.csv -o out --save-used")
  })
}

test "whatever fails, fits.csv is never beside another run's listing" with scenarios {
  with_recordings(() => {
    // These stand for an earlier run's files, since fitting again for each fault is too slow.
    write_file("out/listing.csv", "participant,trial,status\nann,1,fitted\n")
    write_file("out/fits.csv", "participant\nann\n")
    var is_finished = false
    simulate(() => {
      is_finished = run_command("t.csv g.csv -o out --min-trials 20").exit_code == 1
    })

    is_old_listing = saved_rows("listing.csv")[1][2] == "fitted"
    fits = read_file("out/fits.csv") else panic("it's never removed")
    if fits == "" { expect not is_finished } else { expect fits.contains("ann") == is_old_listing }
  })
}

test "whatever fails, --save-used mixes no runs' files, and can be run again" with scenarios {
  set_time_limit(120s)

  others = ["out/fits.csv", "out/trials.csv", "out/glances.csv"]
  with_recordings(() => {
    write_file("out/listing.csv", "participant,trial,status\nann,1,fitted\n")
    for name in others { write_file(name, saved_trials) }
    var is_finished = false
    simulate(() => {
      is_finished = run_command("t.csv g.csv -o out --save-used").exit_code == 1
    })

    is_old_listing = saved_rows("listing.csv")[1][2] == "fitted"
    for name in others {
      text = read_file(name) else panic("it's never removed")
      if text == "" {
        expect not is_finished
      } else {
        expect text.contains("ann") == is_old_listing
      }
    }

    expect run_command("t.csv g.csv -o out --save-used").exit_code == 1
  })
}
