// Several runs on one store, one after another or at once.
import random
import server/scenarios { CommandResult, check_concurrent, power_loss, run_command, write_file }
import ../main { check_random_run, run_steps, with_machine, with_store }
import ../model { Model }

test "a commit is there in the next run, even for a reader with a slow clock" with scenarios {
  with_store(() => {
    expect run_steps("tick 50; begin w at a; put w b/x one; put w a/x two; commit w").exit_code == 0
    second = run_steps("drift c -10; begin r at c; get r b/x; delete r a/x; commit r")
    expect second.stdout.contains("r advances from 1040.0 to 1050.1: no earlier reads")
    expect run_command("show db").stdout.lines() == [
      `a/x = "two" (version 1050.1)`,
      `a/x = nothing (version 1050.1001)`,
      `b/x = "one" (version 1050.1)`,
    ]
  })
}

test "random scripts match the model on a store's files, from one run to the next" (
  seed: u64,
  max_skew: u8,
  has_wild_clocks: Bool,
) with scenarios {
  with_machine(() => {
    expect run_command("init db c a b --max-skew {max_skew}") == CommandResult {}
    var rng = random.new(seed), model = Model(["c", "a", "b"], max_skew)
    for _ in 0..3 {
      check_random_run(80, has_wild_clocks, edit model, edit rng)
      power_loss()
      expect run_command("show db") == CommandResult { stdout: model.listing() }
    }
  })
}

test "two runs at once act as if one ran after the other" with scenarios {
  with_store(() => {
    for name in ["one", "two"] {
      write_file(name, "begin t at a\nappend t a/x {name}\nappend t b/x {name}\ncommit t")
    }

    check_concurrent("run db one", each("run db two", "show db"), reads: ["show db"], busy: [
      "in use",
    ])
  })
}
