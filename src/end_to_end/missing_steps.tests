// Commits that are refused while a step is missing.
import server/scenarios { run_command }
import ../main { run_steps, with_store }

test "a transaction doesn't commit without a step that was refused" with scenarios {
  with_store(() => {
    expect run_steps("begin w at a; put w b/sea/1 x; commit w").exit_code == 0
    (steps, missing) = each(
      ("kill b; begin t at a; clear t b/sea/; put t a/sea retired", "clear t b/sea/"),
      ("begin t at a; put t a/sea abandoned; begin t at a", "begin t at a"),
    )
    expect run_steps("{steps}; commit t").stdout
      .contains("> commit t\n  refused: t is missing a step: {missing}\n")
    expect run_command("show db").stdout.lines() == [`b/sea/1 = "x" (version 1000.1)`]
  })
}

test "a commit names the earliest step that's still missing, as it was first echoed"
    with scenarios {
  with_store(() => {
    result = run_steps(
      "begin t at a; get t b/x; kill b; get  t b/x; append t b/y one  two; get t  b/x; commit t;"
        + "start b; get t b/x; kill b; get t b/x; commit t;"
        + "start b; append t b/y one two; commit t; put t b/x v; get t b/x; commit t"
    )
    expect result.stdout.lines().filter_map(line => line.cut_text("t is missing a step: ").1)
      == ["get  t b/x", "append t b/y one  two", "get t b/x"]
    expect result.stdout.contains("t commits at")
  })
}
