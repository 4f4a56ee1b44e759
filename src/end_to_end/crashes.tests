// Runs that a kill, a power cut or a failing disk cuts off.
import server/scenarios { main_host, power_loss, run_command }
import ../main { run_steps, with_store }
import ../model { Model }

// The timestamp in the line that starts with these words, if the transcript got that far.
fn timestamp_after(words: Str, transcript: Str) -> (Int, Int)? {
  (line, some(_)) = (try transcript.cut_text("  {words} ").1).cut('\n') else return none
  (wall, count) = line.cut('.')
  (try wall.to_int(), try (try count).to_int())
}

fn unsaved_warning(name: Str, at: Str) -> Text {
  "doubt: {name}'s commit at {at} may still take effect: check with show before repeating it\n"
}

test "whatever fails, commits are whole, acknowledged ones last, and timestamps rise"
    with scenarios {
  with_store(() => {
    first = simulate(
      () => run_steps(
        "drift c 9; begin one at c; put one a/x one; put one b/x one; commit one;"
          + "begin two at b; put two b/x two; put two c/x two; commit two"
      )
    ).stdout

    // The first look repairs the store, and what it shows has to last too.
    shown = run_command("show db")
    expect shown.exit_code == 0
    power_loss()
    expect run_command("show db").stdout == shown.stdout

    second = run_steps("drift b -900; drift c -900; begin one at c; begin two at b").stdout
    for name in ["one", "two"] {
      copies = shown.stdout.count(name)
      expect if first.contains("{name} commits") { copies == 2 } else { copies is 0 | 2 }

      resumed = timestamp_after("{name} begins at", second) else panic("it didn't begin: {second}")
      for event in ["begins", "commits"] {
        if timestamp_after("{name} {event} at", first) is some(earlier) { expect earlier < resumed }
      }
    }
  })
}

test "if a commit can't be saved on its second node, the user is warned that it may take effect"
    with scenarios {
  with_store(() => {
    expect run_steps("begin w at b; put w b/large {"v".repeat(200_000)}; commit w").exit_code == 0
    main_host().edit_disk(disk => { disk.max_file_size = 300_000 })
    value = "v".repeat(60_000)
    result = run_steps("begin t at a; append t a/x {value}; append t b/x {value}; commit t")
    expect result.exit_code == 3 and not result.stdout.contains("commit t")
    expect result.stderr
      == "doubt: node b: it can't be saved now: too_large\n" + unsaved_warning("t", "1000.1001")

    main_host().edit_disk(disk => { disk.max_file_size = 1_000_000 })
    expect run_command("show db").stdout.count("(version 1000.1001)") == 2
  })
}

test "wherever the disk fails, the user is warned of just the commit that was being saved"
    with scenarios {
  with_store(() => {
    // The second commit restarts, the third saves a ceiling first, and the last has no writes.
    steps = "tick 0; begin one at c; begin two at b; append two b/x two; put one a/x one; put one b/x one;"
      + "commit one; commit two; begin late at a; put late b/y v; put late c/y v; tick 5; commit late;"
      + "begin empty at a; clear empty b/z; tick 5; commit empty"
    var model = Model(["a", "b", "c"], 10)
    predicted = steps.split(';').map(step => model.predict(step.trim()))

    failing_changes = [each(0..=80)] + List.filled(each(0, 3), 0)
    main_host().edit_disk(disk => { disk.failing_changes = failing_changes })
    result = run_steps(steps)
    main_host().edit_disk(disk => { disk.failing_changes = [] })
    if failing_changes[0] == 80 { expect result.exit_code == 0 }  // So every change was tried.

    unprinted = predicted.get(result.stdout.count("> ")) else ""
    if (unprinted.lines().last() else "").words().list()[..] is [name, "commits", _, at] {
      expect result.exit_code == 3 and result.stderr.ends_with(unsaved_warning(name, at))
      expect result.stderr.contains("doubt: node ")
    } else {
      expect not result.stderr.contains("may still take effect")
    }

    // The harm: a version that the user has heard nothing of.
    shown = run_command("show db")
    expect shown.exit_code == 0
    for line in shown.stdout.lines() {
      at = (line.cut_text("(version ").1 else panic("{line}")).trim_suffix(")")
      expect result.stdout.contains("commits at {at}\n")
        or result.stderr.contains("commit at {at} ")
    }
  })
}
