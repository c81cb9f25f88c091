// Whole runs with --save: a save that works, one that's refused before any breeding, a file that
// changes during the run, and a disk that fails.
import sim
import server/scenarios { CommandResult, read_file, run_command, start_command, write_file }
import ./drawing
import ./machine { finish, mine, pangram, set_file, start_waiting, with_tool }

const edited = "qu lp dj .'\nas _n tw om\nef hc ry i,\ng? v- kz bx\n"

// What may come before the file's name, and whether that's a folder.
const folders: List<(Text, Bool)> = [
  ("", true),
  ("./", true),
  ("keys/", true),
  ("keys//old/", true),
  ("keys/../", true),
  ("/tmp/", true),
  ("nope/", false),
  ("keys/nope/", false),
  ("nope/../", false),
  ("/nope/", false),
  ("mine.keys/", false),
  ("mine.keys/old/", false),
]

// Which file has the name, and what it holds.
fn identify(name: Path) -> (io.Stat?, Text?) { (io.stat(name), read_file(name.display())) }

// A save that works.

test "saving writes the keyboard that's drawn, and changes nothing that's printed" with scenarios {
  with_tool(() => {
    write_file("empty", "")
    name = each("new", "empty", "mine.keys")
    result = run_command("pangram.txt -g 2 -s 1 --save {name}")
    expect result == run_command("pangram.txt -g 2 -s 1")

    saved = read_file(name) else panic("nothing was saved")
    expect saved == layout_file.format(layout_file.parse(saved))
    expect result.stdout.contains(drawing.draw(layout_file.parse(saved)))
  })
}

// A save that's refused before any breeding.

test "a file that isn't a layout is never replaced" with scenarios {
  with_tool(() => {
    contents: Text = each(pangram, "\n", mine[..36], "{mine}My favorite!\n")
    destination = Destination("other")
    write_file("other", contents)
    expect run_command("pangram.txt --save other")
      == CommandResult { exit_code: 2, stderr: "keybreed: can't save: other isn't a layout\n" }
    expect destination.save(Layout.alphabetical()) fails :not_a_layout(_)
    expect read_file("other") == contents
  })
}

test "a mistyped folder is refused before any breeding" with scenarios {
  with_tool(() => {
    stderr = "keybreed: can't save: \"nope/best.keys\": no such file or folder\n"
    expect run_command("chat.txt -g 1000 --save nope/best.keys")
      == CommandResult { exit_code: 2, stderr }
  })
}

test "on a sound disk, a run either saves or is refused before its writing is read" with scenarios {
  with_tool(() => {
    write_file("keys/old/mine.keys", mine)
    (folder, is_folder) = each(folders)
    name = each("new", "new/", "new/.", "pangram.txt/")
    files = scenarios.main_host().edit_disk(disk => (disk.files, disk.folders))
    waiting = start_waiting("-g 0 -p 2 --save {folder}{name}")
    if is_folder and name == "new" {
      expect finish(waiting).exit_code == 0
      expect run_command("pangram.txt -g 0 --from {folder}{name}").exit_code == 0
    } else {
      expect waiting.exit_code() == 2 and waiting.stdout() == ""
      expect waiting.stderr().starts_with("keybreed: can't save: \"{folder}{name}\": ")
      expect scenarios.main_host().edit_disk(disk => (disk.files, disk.folders)) == files
    }
  })
}

// A file that changes during the run.

test "an edit that I make while it waits for the writing is kept" with scenarios {
  with_tool(() => {
    options = "--from mine.keys -g 0 -s 1"
    stdout = run_command("chat.txt {options}").stdout
    waiting = start_waiting("{options} --save mine.keys")
    write_file("mine.keys", edited)
    result = finish(waiting)
    expect read_file("mine.keys") == edited
    expect result.exit_code == 2 and result.stdout == stdout
    expect result.stderr.contains("can't save") and result.stderr.contains("changed")
  })
}

test "a file is replaced only if it's gone, or holds the bytes that it began with" with scenarios {
  with_tool(() => {
    options = "-g 1 -p 2 -s 1 {each("", "--from mine.keys")}"
    undisturbed = run_command("chat.txt {options} --save winner")
    original: Text? = each(none, "", mine)
    later: Text? = each(none, "", mine, edited, mine.upper_ascii(), pangram, read_file("winner"))
    set_file("best", original)
    waiting = start_waiting("{options} --save best")
    set_file("best", later)
    result = finish(waiting)
    if later is none or later == original {
      expect result == undisturbed and read_file("best") == read_file("winner")
    } else {
      expect read_file("best") == later
      problem = if later == pangram { "isn't a layout" } else { "changed during the run" }
      stderr = "keybreed: can't save: best {problem}\n"
      expect result == CommandResult { ..undisturbed, exit_code: 2, stderr }
    }
  })
}

test "an edit is kept, whichever step before the save it comes at" with scenarios {
  with_tool(() => {
    // With no generations, a run that starts from the edit saves it again.
    running = start_command("chat.txt --from mine.keys --save mine.keys -g 0")
    operation = each(1..=30)
    (_, printed) = sim.pause_at_file_operation(
      operation,
      1m,
      () => running.wait_for_exit(2m),
      _ => {
        write_file("mine.keys", edited)
        running.stdout()
      },
    )

    // The save comes straight after the progress table. The ends show that no step was left out.
    is_saving = (printed else running.stdout()).contains("best score")
    if operation is 1 | 30 { expect is_saving == (operation == 30) }
    expect is_saving or read_file("mine.keys") == edited
  })
}

test "of several runs on one file, only the first to finish saves" with scenarios {
  with_tool(() => {
    name = each("mine.keys", "new")
    runs = [1, 2, 3].map(seed => start_waiting("-g 0 -s {seed} --save {name}"))
    results = [1, 0, 2].map(at => finish(runs[at]))
    expect results.map(result => result.exit_code) == [0, 2, 2]
    expect results[0].stdout.contains(drawing.draw(layout_file.parse(read_file(name) else "")))
  })
}

test "if the folder is removed during the run, the winner is still shown" with scenarios {
  with_tool(() => {
    io.make_folders("keys")
    waiting = start_waiting("-g 2 -s 1 --save keys/new")
    io.remove("keys")
    stderr = "keybreed: can't save: \"keys/new\": no such file or folder\n"
    expect finish(waiting)
      == CommandResult { ..run_command("chat.txt -g 2 -s 1"), exit_code: 2, stderr }
    expect not io.exists("keys")
  })
}

// A disk that fails, and what's said about it.

test "if saving fails, the winner is still shown and the old file is kept" with scenarios {
  with_tool(() => {
    scenarios.main_host().edit_disk(disk => { disk.free_bytes = 0 })
    result = run_command("pangram.txt -g 2 -s 1 --save {each("mine.keys", "new")}")
    expect result.exit_code == 2 and result.stderr.starts_with("keybreed: can't save: ")
    expect result.stdout == run_command("pangram.txt -g 2 -s 1").stdout
    expect read_file("mine.keys") == mine
  })
}

test "a crash leaves the old layout or the new one" with scenarios {
  with_tool(() => scenarios.check_all_or_nothing("pangram.txt -g 0 -p 2 -s 1 --save mine.keys"))
}

test "a disk that fails at the end of a save isn't said to have kept my layout" with scenarios {
  with_tool(() => {
    stdout = run_command("pangram.txt -g 2 -s 2 --save winner").stdout
    scenarios.set_disk_fault(:error_after(1))
    result = run_command("pangram.txt -g 2 -s 2 --save mine.keys")
    expect read_file("mine.keys") == read_file("winner")
    expect result.stderr == "keybreed: mine.keys was saved, but the disk reported an error\n"
    expect result.exit_code == 2 and result.stdout == stdout
  })
}

test "whichever calls of a save fail, what's said of the file is true" with scenarios {
  with_tool(() => {
    options = "-g 1 -p 2 -s 2"
    undisturbed = run_command("chat.txt {options} --save winner")
    set_file("best", each(none, mine, read_file("winner")))
    before = identify("best")
    waiting = start_waiting("{options} --save best")

    // This many calls work, and then either one fails or all the rest do.
    working = each(0..=40)
    is_lasting = each(false, true)
    failing_calls = [working] + List.filled(if is_lasting { 100 } else { 0 }, 0)
    scenarios.main_host().edit_disk(disk => { disk.failing_calls = failing_calls })
    result = finish(waiting)
    scenarios.main_host().edit_disk(disk => { disk.failing_calls = [] })

    expect result.stdout == undisturbed.stdout
    if working == 40 { expect result == undisturbed }  // So no call was left out.
    message = result.stderr.lines().first_where(line => line.starts_with("keybreed: ")) else ""
    expect result.exit_code == if message == "" { 0 } else { 2 }
    if message.starts_with("keybreed: can't save: ") {
      expect identify("best") == before
    } else if message.starts_with("keybreed: best may have been replaced: ") {
      expect is_lasting and (identify("best") == before or read_file("best") == read_file("winner"))
    } else {
      expect message is "" | "keybreed: best was saved, but the disk reported an error"
      expect identify("best") != before and read_file("best") == read_file("winner")
    }
  })
}

test "a message quotes the file's name only if it isn't a plain word" {
  (name, spelled) = each(("keys/mine.keys", "keys/mine.keys"), ("my\nkeys", `"my\x0akeys"`))
  expect Failure.changed(name).message().starts_with("can't save: {spelled} changed")
  expect Failure.saved_with_error(name).message().starts_with("{spelled} was saved")
}
