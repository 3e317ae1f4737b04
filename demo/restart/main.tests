import server/scenarios { run_command, write_file }

fn with_program(scene: fn()) { scenarios.run(main, autostart: false, scene) }

test "the next start has the same cases, under the same ids" with scenarios {
  with_program(() => {
    opened = run_command("audit appeal").stdout
    expect opened.lines().size == 2 and run_command("").stdout == opened
  })
}

fn saved_bytes() -> List<u8> {
  scenarios.main_host().edit_disk(disk => copy disk.files["store.save"])
}

test "after an older save is put back, a new case doesn't get a lost one's id" with scenarios {
  with_program(() => {
    audit = run_command("audit").stdout
    backup = saved_bytes()
    opened = run_command("appeal").stdout
    write_file("store.save", backup)
    restored = run_command("inquiry").stdout

    [_, appeal] = opened.lines() else panic("there's the audit and the appeal")
    [first, inquiry] = restored.lines() else panic("there's the audit and the inquiry")
    expect "{first}\n" == audit and inquiry.ends_with(" is the inquiry")
    expect inquiry.cut(' ').0 != appeal.cut(' ').0
  })
}

test "a damaged save stops the program, and isn't replaced" with scenarios {
  with_program(() => {
    write_file("store.save", "lapse")
    result = run_command("audit")
    expect result.exit_code == 1 and result.stderr.contains("aren't a whole, undamaged save")
    expect scenarios.read_file("store.save") == "lapse"
  })
}

test "a run file with no number after it stops the program" with scenarios {
  count = each("", "-1", "4294967295", "9223372036854775807")
  with_program(() => {
    write_file("store.run", count)
    result = run_command("audit")
    expect result.exit_code == 1 and result.stdout == ""
  })
}

test "whatever fails, the save still loads and no id is given out twice" with scenarios {
  has_saved = each(false, true)
  with_program(() => {
    kept = if has_saved { run_command("audit").stdout } else { "" }
    var printed = ""
    simulate(() => { printed = run_command("appeal").stdout })

    after = run_command("inquiry")
    expect after.exit_code == 0 and after.stdout.starts_with(kept)
    lines = Set.of(printed.lines() + after.stdout.lines())
    expect Set.of(lines.map(line => line.cut(' ').0)).size == lines.size
  })
}

test "of 40 starts at once, all succeed and no case is lost" with scenarios {
  with_program(() => {
    // A slow disk makes the starts overlap.
    scenarios.set_disk_fault(:slow(5ms))
    names = List.filled_by(40, n => if n % 2 == 0 { "case{n}" } else { "" })
    starts = names.map(name => scenarios.start_command(name))
    var opened = List<Text>()
    for n, start in starts {
      expect start.wait_for_exit(60s) == 0
      opened.extend(
        start.stdout().lines().filter(line => line.ends_with(" case{n}")).map(line => "{line}")
      )
    }

    expect opened.size == 20
    expect run_command("").stdout.lines().sorted().join("\n") == opened.sorted().join("\n")
  })
}

test "a start that can't save prints no id" with scenarios {
  with_program(() => {
    audit = run_command("audit").stdout

    // That's room for the run file, but not for a save.
    room = scenarios.main_host().edit_disk(disk => replace(edit disk.free_bytes, 8))
    refused = run_command("appeal")
    expect refused.exit_code == 1 and refused.stderr.contains("store.save") and refused.stdout == ""

    scenarios.main_host().edit_disk(disk => { disk.free_bytes = room })
    expect run_command("").stdout == audit
  })
}

test "a start that's killed partway doesn't hold up the next" with scenarios {
  with_program(() => {
    audit = run_command("audit").stdout
    scenarios.set_disk_fault(:stalled("store.save"))
    stuck = scenarios.start_command("appeal")
    expect stuck.wait_for_exit(1s) is none

    stuck.signal(:kill)
    scenarios.set_disk_fault(:ok)
    expect run_command("") == scenarios.CommandResult { stdout: audit }
  })
}

test "two starts act as if one came after the other, wherever they overlap" with scenarios {
  has_saved = each(false, true)
  (first, second) = each(("audit", "appeal"), ("audit", ""), ("", "appeal"))
  with_program(() => {
    if has_saved { _ = run_command("inquiry") }
    scenarios.check_concurrent(first, second, reads: [""])
  })
}

test "every line that's printed is printed by each later start, whatever fails" with scenarios {
  other = each("", "appeal")
  with_program(() => {
    var printed = ""
    simulate(() => {
      for start in [scenarios.start_command("audit"), scenarios.start_command(other)] {
        expect start.wait_for_exit(1h) is not none
        printed += start.stdout()
      }
    })

    scenarios.power_loss()
    after = run_command("")
    expect after.exit_code == 0 and printed.lines().all(line => after.stdout.lines().has(line))
  })
}
