// Makes a store, for the command `init`.
part of store

pub fn create(folder: Path, layout: Layout) {
  io.make_folders(nodes_folder(folder))
  _lock = lock_folder(folder)
  if io.exists("{folder}/layout.json") {
    fail StoreError { message: "there's a store there already" }
  }

  check_none_left_out(folder, layout.nodes)
  for node in layout.nodes { _ = open_log(folder, node) }

  // This comes last, so that once a store exists, a missing log means lost data.
  io.save("{folder}/layout.json", json.encode(layout) + "\n")
}

// Rule 10: it fails if a node that isn't named may have records. The folder can have logs already,
// if its layout was lost or an earlier `init` was interrupted.
fn check_none_left_out(folder: Path, named: [Text]) {
  // A log that can't be looked at may be there.
  logged = io.list_names(nodes_folder(folder))
    .filter(node => (not log_sizes(folder, node).is_empty()) catch _ { true })
  unnamed = logged.filter(node => not named.has(node))
  if unnamed.is_empty() { return }

  recorded = nodes_with_records(folder, logged) catch failure {
    reason = match failure {
      StoreError(e) => e.message
      io.Error(e) => "{e}"
    }

    fail StoreError {
      message: "init would leave out nodes that may have records here: {unnamed.join(", ")} ({reason})",
    }
  }

  left_out = unnamed.filter(node => recorded.has(node))
  if not left_out.is_empty() {
    fail StoreError {
      message: "init would leave out nodes that have records here: {left_out.join(", ")}",
    }
  }
}

// The nodes that have records, going by counts.json and the logs of the `logged` nodes. A node
// counts even if its own log has lost its records, or has yet to get a commit that another's has.
fn nodes_with_records(folder: Path, logged: [Text]) -> Set<Text> {
  var nodes = Set.of(read_counts(folder).records.filter((_, count) => count > 0).keys())
  for node in logged {
    // An interrupted `init` can leave just one empty file, which can't be read as a log.
    if log_sizes(folder, node).sum() == 0 { continue }
    for record in read_records(folder, node) {
      nodes.add(node)
      :commit(commit) = record else continue
      for key, _ in commit.writes { nodes.add(key.node) }
    }
  }

  nodes
}
