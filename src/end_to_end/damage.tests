// Stores whose files were lost, changed or cut short.
import random
import server/scenarios { read_file_bytes, remove_file, run_command, write_file }
import ../main { check_random_run, log_files, run_steps, store_failure, with_store }
import ../model { Model }

// Drops a file's end, or turns it to zeros.
fn cut_short(file: Str, edit rng: random.Rng) {
  var contents = read_file_bytes(file) else panic("there's no {file}")
  size = contents.size
  last_used = contents.find_last_where(byte => byte != 0) else panic("{file} is blank")
  contents.truncate(max(0, last_used - rng.below([60, last_used + 1][rng.below(2)])))
  if rng.below(2) == 0 { contents.grow_to(size, 0) }
  write_file(file, contents)
}

test "a damaged layout is reported" with scenarios {
  with_store(() => {
    write_file("db/layout.json", `{"max_skew":-1,"nodes":["a"]}`)
    expect run_command("show db")
      == store_failure(`layout.json is damaged: "max_skew": must be 0 to 1000000000000000000`)
  })
}

test "damaged counts are reported" with scenarios {
  with_store(() => {
    write_file("db/counts.json", `{}`)
    expect run_command("show db") == store_failure(`counts.json is damaged: "records": is needed`)
  })
}

test "a node whose log is gone isn't taken for an empty one" with scenarios {
  with_store(() => {
    for file in log_files("b") { remove_file(file) }
    for _ in 0..2 {
      expect run_command("show db")
        == store_failure("node b: log: the journal can't be read (missing): missing")
    }
  })
}

test "a node whose log was emptied isn't taken for a new one" with scenarios {
  with_store(() => {
    expect run_steps("begin w at a; put w a/x one; commit w").exit_code == 0
    for file in log_files("a") { write_file(file, "") }
    for command in ["show db", "run db", "show db"] {
      expect run_command(command)
        == store_failure("node a: its log was cut short, to 0 of its 2 records")
    }
  })
}

test "wherever a log is cut short, the store is refused or has lost nothing" (seed: u64)
    with scenarios {
  with_store(() => {
    var rng = random.new(seed), model = Model(["a", "b", "c"], 10)
    for _ in 0..2 { check_random_run(40, false, edit model, edit rng) }
    node = ["a", "b", "c"][rng.below(3)]
    cut_short(log_files(node)[0], edit rng)  // The other file is a spare until there's a crash.

    shown = run_command("show db")
    if shown.exit_code == 0 {
      step = "begin t at {node}"
      expect shown.stdout == model.listing()
      expect run_steps(step).stdout == model.predict(step) + model.finish()
    } else {
      expect shown.exit_code == 3 and shown.stdout == "" and shown.stderr.contains("node {node}: ")
    }
  })
}
