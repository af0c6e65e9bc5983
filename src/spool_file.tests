import sim
import tasks
import server/scenarios { CommandResult, main_host, run_command, write_file }
import ./machine { Sample }
import ./spool { Spool }

// A run whose only row needs the file.
fn spool_a_row() -> u8 {
  var spool = Spool(1, buffer_bytes: 0)
  spool.push([Sample { value: 7 }]) catch failure {
    return match failure {
      FolderNotOurs(e) => io.report(2, "not ours: {e.denial}")
      io.Error(e) => io.report(2, "{e}")
    }
  }

  spool.each_row(row => Console.print("{Int(row[0].value)}")) catch _ { return 3 }
  0
}

const folder: Path = "/tmp/grid-spool"
const alone = CommandResult { exit_code: 0, stdout: "7\n" }

fn make_folder_of(user: Int) {
  io.make_private_folders(folder)
  file_details.chown(folder, user, none)
}

test "runs at once print what one does alone, and leave nothing to block another user"
    with scenarios {
  scenarios.run(spool_a_row, autostart: false, () => {
    outcomes = simulate(only: [], () => tasks.map_index(3, _ => run_command("")))
    expect outcomes.all(outcome => outcome == alone)
    expect not io.exists(folder)
  })
}

test "a run is as if alone, whenever any user's run removes the folder" with scenarios {
  scenarios.run(spool_a_row, autostart: false, () => {
    make_folder_of(each(0, 1234))
    operation = each(1..=30)
    (outcome, _) = sim.pause_at_file_operation(
      operation,
      1m,
      () => run_command(""),
      _ => io.remove_folder_if_empty(folder) catch _ { panic("the disk has no faults") },
    )

    expect outcome == alone and not io.exists(folder)
  })
}

test "a run leaves no folder, whichever of its changes fails" with scenarios {
  scenarios.run(spool_a_row, autostart: false, () => {
    change = each(0..6)
    main_host().edit_disk(disk => { disk.failing_changes = [change] })
    _ = run_command("")
    expect not io.exists(folder)
  })
}

test "a run clears up after one that was killed" with scenarios {
  scenarios.run(spool_a_row, autostart: false, () => {
    _ = simulate(only: [:crash], () => run_command(""))
    expect run_command("") == alone and not io.exists(folder)
  })
}

test "another user's folder is refused, and left alone" with scenarios {
  scenarios.run(spool_a_row, autostart: false, () => {
    make_folder_of(1234)
    file_details.chmod(folder, each(0o700, 0o777))
    stderr = "not ours: \"/tmp/grid-spool\": access is denied\n"
    expect run_command("") == CommandResult { exit_code: 2, stderr }
    expect io.list_names(folder).is_empty()
  })
}

test "a file with the folder's name is refused, and left alone" with scenarios {
  scenarios.run(spool_a_row, autostart: false, () => {
    write_file("/tmp/grid-spool", "mine")
    expect run_command("")
      == CommandResult { exit_code: 2, stderr: "\"/tmp/grid-spool\": it isn't a folder\n" }
    expect io.read_text(folder) == "mine"
  })
}
