// doubt init STORE NODE... --max-skew MS
// doubt show STORE
import cli
import io
import system
import ./store { Layout, NodeNames, StoreError }
import ./timestamp { Millis }
import ./transcript

// A multiversion store on nodes whose clocks disagree.
type Command =
  | init(store: cli.File, node: NodeNames, Init)  // make a store with these nodes
  | show(store: cli.File)                         // list every version of every key

data Init {
  max_skew: Millis,  // how far the clocks may disagree, in milliseconds
}

Command is cli.Cli
Init is cli.Cli { max_skew as "--max-skew MS" }

const exit_store_failed: u8 = 3

fn show(folder: Path) {
  var opened = store.open(folder)
  cluster = opened.recover()
  for _, node in cluster.nodes {
    for key in node.histories.keys().sorted() {
      for version in node.history(key).versions {
        Console.print(transcript.version_line(key, version))
      }
    }
  }
}

fn report(exit_code: u8, message: Str) -> u8 {
  io.report(exit_code, "doubt: {system.unquoted_line(message)}")
}

fn carry_out(command: Command) -> u8 {
  match command {
    :init(folder, nodes, init) =>
      store.create(folder.path(), Layout { max_skew: init.max_skew, nodes })
    :show(folder) => show(folder.path())
  }

  0
}

fn main() -> u8 {
  command = cli.read<Command>("doubt") catch e { return cli.report(e) }
  carry_out(command) catch failure {
    match failure {
      StoreError(e) => report(exit_store_failed, e.message)
      io.Error(e) => report(exit_store_failed, "{e}")
    }
  }
}
