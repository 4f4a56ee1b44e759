// Where a node's log is kept, and how it's opened and read.
part of store

// A log is two files, which have this name and the extensions .0 and .1.
const log_name = "log"

fn nodes_folder(folder: Path) -> Path { "{folder}/nodes" }

fn log_folder(folder: Path, node: Str) -> Path { "{nodes_folder(folder)}/{node}" }

fn log_error(node: Str, problem: Str) -> StoreError {
  StoreError { message: "node {node}: {problem}" }
}

// Opens a log for adding to. Its records are loaded separately, each time its node starts.
fn open_log(folder: Path, node: Str) -> wal.BlockingLog {
  log = wal.open_blocking(log_folder(folder, node), log_name, _ => true) catch e {
    fail log_error(node, e.operator_message())
  }

  // Opening copies a log that a crash left unsafe. Until that works, a record may read back and yet
  // be lost in a power cut.
  if not log.is_ok() {
    fail log_error(node, "its log has to be copied after a crash, and the disk is full or failing")
  }

  log
}

fn read_log(folder: Path, node: Str, accept: fn([u8]) -> Bool) {
  wal.read(log_folder(folder, node), log_name, accept) catch e {
    fail log_error(node, e.operator_message())
  }
}

fn read_records(folder: Path, node: Str) -> List<Record> {
  var records = List<Record>()
  read_log(folder, node, encoded => {
    records.push(bytes.try_decode<Record>(encoded) else return false)
    true
  })

  records
}

// The size of each of the log's two files that's there.
fn log_sizes(folder: Path, node: Str) -> List<Int> {
  [0, 1].filter_map(number => io.stat("{log_folder(folder, node)}/{log_name}.{number}")?.size)
}
