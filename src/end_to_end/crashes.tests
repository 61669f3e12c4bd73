// Moves that meet a kill, a failing disk, a closed pipe, another run or another clerk.
import sim
import server/scenarios { CommandResult, main_host, read_file, write_file }
import ./helpers { decide, folders_given, is_in, letter, path_in, run_decided, with_files }

const fee = "BP-2021-0041/BP-2021-0042/fee.pdf"

const roof = "BP-2021-0043/BP-2021-0042 roof.pdf"

const new_folder = "Pending/BP-2021-0042/"

const operation_limit = 120

// Runs the moves, and calls `meanwhile` before one of their file operations, trying each in turn.
fn interrupt_moves(meanwhile: concurrent fn(Int)) -> CommandResult {
  operation = each(1..=operation_limit)
  (result, interruption) = sim.pause_at_file_operation(
    operation,
    1m,
    () => run_decided("--move"),
    caller => meanwhile(caller),
  )
  if operation == operation_limit { expect interruption is none }
  result
}

// The permit goes to the top, and then its paper follows it.
fn with_two_moves(scene: fn()) {
  with_files([fee, roof], () => {
    decide(["BP-2021-0041/BP-2021-0042/,./,move", "{roof},BP-2021-0041/BP-2021-0042/,move"])
    scene()
  })
}

// How many of the places that those moves could reach have a file with these contents.
fn copies_of(contents: Str) -> Int {
  ["BP-2021-0041/BP-2021-0042", "BP-2021-0042", "BP-2021-0043"].sum(folder => {
    ["fee.pdf", "BP-2021-0042 roof.pdf"].count(
      name => read_file("office/{folder}/{name}") == contents
    )
  })
}

// Two documents are waiting for one folder, in a home that's empty.
fn with_waiting_documents(scene: fn()) {
  with_files([letter, roof], () => {
    main_host().edit_disk(disk => disk.folders["office/Pending"] = true)
    decide(["{letter},Pending/,move", "{roof},Pending/,move"])
    scene()
  })
}

fn is_unmoved(document: Str) -> Bool { read_file("office/{document}") == document }

fn expect_true_lines(result: CommandResult) {
  for document in [letter, roof] {
    if folders_given(result.stdout, document).first() is some(folder) {
      // A move that was printed may be undone only by the power cut that the run has warned of.
      was_warned = result.stderr.contains("failed after moving \"{path_in(folder, document)}\"")
      expect folder == new_folder
      expect is_in(folder, document) or (was_warned and is_unmoved(document))
    } else {
      expect is_unmoved(document) or is_in(new_folder, document)
    }
  }
}

test "a line that can't be printed stops the moves" with scenarios {
  with_two_moves(() => {
    process = scenarios.start_command(
      "--decisions decisions.csv --move register.csv office",
      has_piped_output: true,
    )

    process.close_output()
    expect process.wait_for_exit(1m) == 3
    expect read_file("office/BP-2021-0042/fee.pdf") == fee and read_file("office/{roof}") == roof
  })
}

test "a kill at any moment leaves each file in just one place" with scenarios {
  with_two_moves(() => {
    _ = interrupt_moves(caller => sim.kill(caller))
    expect copies_of(fee) == 1 and copies_of(roof) == 1
  })
}

test "a failing disk loses nothing, even if the power is then cut" with scenarios {
  with_two_moves(() => {
    result = simulate(() => run_decided("--move"))
    expect copies_of(fee) >= 1 and copies_of(roof) >= 1

    // An old name can come back only if the move couldn't be saved.
    if result.exit_code == 0 and result.stderr == "" {
      expect copies_of(fee) + copies_of(roof) == 2
    }
  })
}

test "what someone files under that name meanwhile is never overwritten" with scenarios {
  with_two_moves(() => {
    path = "office/BP-2021-0042/BP-2021-0042 roof.pdf"
    _ = interrupt_moves(_ => if read_file(path) is none {
      write_file(path, "new")
      write_file("filed", "")
    })

    expect copies_of(fee) == 1 and copies_of(roof) == 1
    expect read_file(path) == if read_file("filed") is none { roof } else { "new" }
  })
}

test "two runs at once lose nothing" with scenarios {
  with_two_moves(() => {
    _ = interrupt_moves(_ => { _ = run_decided("--move") })
    expect read_file("office/BP-2021-0042/fee.pdf") == fee
    expect copies_of(fee) == 1 and copies_of(roof) == 1
  })
}

test "a kill at any moment leaves each waiting document in just one place" with scenarios {
  with_waiting_documents(() => {
    expect_true_lines(interrupt_moves(caller => sim.kill(caller)))
    for document in [letter, roof] { expect is_in(new_folder, document) != is_unmoved(document) }
  })
}

test "after a kill at any moment, the same spreadsheet finishes the job" with scenarios {
  set_time_limit(120s)
  with_waiting_documents(() => {
    _ = interrupt_moves(caller => sim.kill(caller))
    expect_true_lines(run_decided("--move"))
    for document in [letter, roof] { expect is_in(new_folder, document) }
  })
}

test "a failing disk or a power cut loses nothing with a new folder" with scenarios {
  with_waiting_documents(() => expect_true_lines(simulate(() => run_decided("--move"))))
}

test "two runs that make one folder lose nothing, and say where each document is" with scenarios {
  with_waiting_documents(() => {
    first = interrupt_moves(_ => write_file("second.txt", run_decided("--move").stdout))
    output = first.stdout + (read_file("second.txt") else "")
    for document in [letter, roof] {
      folders = folders_given(output, document)
      expect not folders.is_empty() and not is_unmoved(document)
      expect folders.all(folder => folder == new_folder) and is_in(new_folder, document)
    }
  })
}

test "a home that's removed at any moment isn't made again" with scenarios {
  with_waiting_documents(() => {
    result = interrupt_moves(_ => main_host().edit_disk(disk => {
      if not disk.is_folder("office/Pending/BP-2021-0042") {
        _ = disk.folders.swap_remove("office/Pending")
        disk.write_file("removed", "")
      }
    }))

    expect_true_lines(result)
    expect is_unmoved(letter) == (read_file("removed") is not none)
  })
}
