// doubt init STORE NODE... --max-skew MS
// doubt run STORE [SCRIPT]
// doubt show STORE
import cli
import io
import system
import ./runner { CommitToSave, Runner }
import ./script { BadLine }
import ./store { Layout, NodeNames, StoreError }
import ./timestamp { Millis }
import ./transcript

// A multiversion store on nodes whose clocks disagree.
type Command =
  | init(store: cli.File, node: NodeNames, Init)  // make a store with these nodes
  | run(store: cli.File, script: cli.File?)       // run a script, from standard input by default
  | show(store: cli.File)                         // list every version of every key

data Init {
  max_skew: Millis,  // how far the clocks may disagree, in milliseconds
}

Command is cli.Cli
Init is cli.Cli { max_skew as "--max-skew MS" }

const exit_refused: u8 = 1
const exit_bad_input: u8 = 2
const exit_io_failed: u8 = 3

const write_size = 65_536  // how much of a listing is gathered for each write

// Any other way to print would choose its own exit code for lost output, and would get around
// run_line's claim.
claim never uses Console except [io.write_stdout, cli.read, cli.report]

// Those two print nothing but help, and only if they're allowed to.
claim before cli.read<Command>(prints_help: prints_help) { not prints_help }
claim before cli.report(e) { e.reason is not :help }

data UnreadableScript { message: Text }

// The next command finishes this commit if any of its nodes has saved it.
data UnsavedCommit { commit: CommitToSave, cause: StoreError }

fn read_script(file: Path?) -> Text {
  contents = io.reader_or_stdin(file).read_all() catch e {
    fail UnreadableScript { message: "{e}" }
  }

  contents.into_text() else fail UnreadableScript { message: "the script isn't UTF-8" }
}

// Returns whether the step was refused.
fn run_line(line: script.Line, edit runner: Runner, edit opened: store.Store) -> Bool {
  // Nothing is acknowledged before it's saved.
  claim before io.write_stdout(_) {
    last Runner.run returned outcome
      and last store.Store.save(_, saves) returned _
      and identical(saves, outcome.saves[..])
  }

  // Rule 9.
  claim if store.Store.save failed _
      and last Runner.run returned outcome
      and outcome.commit is some(commit) {
    fails UnsavedCommit(unsaved) and unsaved.commit == commit
  }

  loaded = if runner.node_to_load(line.step) is some(name) {
    some(opened.load_node(name))
  } else {
    none
  }

  outcome = runner.run(line, loaded)
  opened.save(outcome.saves) catch cause {
    commit = outcome.commit else fail cause
    fail UnsavedCommit { commit, cause }
  }

  io.write_stdout(outcome.text)
  outcome.was_refused
}

fn run(folder: Path, file: Path?) -> u8 {
  claim if succeeds { store.Store.save_counts returned _ }

  text = read_script(file)
  var opened = store.open(folder)
  lines = script.parse(text, opened.layout.nodes)
  var runner = Runner(opened.recover()), exit_code: u8 = 0
  for line in lines {
    if run_line(line, edit runner, edit opened) { exit_code = exit_refused }
  }

  opened.save_counts()
  io.write_stdout(runner.finish())
  exit_code
}

fn show(folder: Path) {
  var opened = store.open(folder)
  cluster = opened.recover()
  var unwritten = ""
  for _, node in cluster.nodes {
    for key in node.histories.keys().sorted() {
      for version in node.history(key).versions {
        unwritten.add("{transcript.version_line(key, version)}\n")
        if unwritten.size >= write_size { io.write_stdout(replace(edit unwritten, "")) }
      }
    }
  }

  io.write_stdout(unwritten)
}

fn report(exit_code: u8, message: Str) -> u8 {
  io.report(exit_code, "doubt: {system.unquoted_line(message)}")
}

fn report_unsaved(unsaved: UnsavedCommit) -> u8 {
  _ = report(exit_io_failed, unsaved.cause.message)
  subject = "{unsaved.commit.transaction}'s commit at {unsaved.commit.at}"
  report(exit_io_failed, "{subject} may still take effect: check with show before repeating it")
}

fn carry_out() -> u8 {
  command = cli.read<Command>("doubt", prints_help: false) catch e {
    if e.reason is not :help { return cli.report(e) }
    io.write_stdout(e.help.map(line => "{line}\n").join(""))
    return 0
  }

  match command {
    :init(folder, nodes, init) =>
      store.create(folder.path(), Layout { max_skew: init.max_skew, nodes })
    :run(folder, file) => return run(folder.path(), file?.path())
    :show(folder) => show(folder.path())
  }

  0
}

fn main() -> u8 {
  carry_out() catch failure {
    match failure {
      UnreadableScript(e) => report(exit_bad_input, e.message)
      BadLine(bad) => report(exit_bad_input, "line {bad.number}: {bad.problem.message()}")
      StoreError(e) => report(exit_io_failed, e.message)
      UnsavedCommit(unsaved) => report_unsaved(unsaved)
      io.Error(e) => report(exit_io_failed, "{e}")
    }
  }
}
