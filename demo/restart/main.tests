import server/scenarios { run_command, write_file }

fn with_program(scene: fn()) { scenarios.run(main, autostart: false, scene) }

test "the next start has the same cases, under the same ids" with scenarios {
  with_program(() => {
    opened = run_command("audit appeal").stdout
    expect opened.lines().size == 2 and run_command("").stdout == opened
  })
}

test "a damaged save stops the program, and isn't replaced" with scenarios {
  with_program(() => {
    write_file("store.save", "lapse")
    result = run_command("audit")
    expect result.exit_code == 1 and result.stderr.contains("aren't a whole, undamaged save")
    expect scenarios.read_file("store.save") == "lapse"
  })
}

test "a run file with no number after it stops the program" with scenarios {
  count = each("", "-1", "4294967295", "9223372036854775807")
  with_program(() => {
    write_file("store.run", count)
    result = run_command("audit")
    expect result.exit_code == 1 and result.stdout == ""
  })
}

test "whatever fails, the save still loads and no id is given out twice" with scenarios {
  has_saved = each(false, true)
  with_program(() => {
    kept = if has_saved { run_command("audit").stdout } else { "" }
    var printed = ""
    simulate(() => { printed = run_command("appeal").stdout })

    after = run_command("inquiry")
    expect after.exit_code == 0 and after.stdout.starts_with(kept)
    lines = Set.of(printed.lines() + after.stdout.lines())
    expect Set.of(lines.map(line => line.cut(' ').0)).size == lines.size
  })
}
