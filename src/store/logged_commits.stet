// What the logs, taken together, show about whether each commit reached all of its nodes.
//
// Commits are saved one at a time. So one that has a record after it in any log was saved on all of
// its nodes, and one that a crash cut off is the last record of every log that has it.
part of store

type LoggedCommits {
  // by node, of the finished commits that write to it
  newest_finished: Map<Text, Timestamp> = Map(),
  maybe_unfinished: List<Commit> = [],  // each commit that's the last record of a log
}

fn LoggedCommits.add_log(edit self, records: [Record]) {
  for index, record in records {
    :commit(commit) = record else continue
    if index == records.size - 1 { @maybe_unfinished.push(commit) } else { @add_finished(commit) }
  }
}

fn LoggedCommits.add_finished(edit self, commit: Commit) {
  for key, _ in commit.writes {
    edit newest = @newest_finished.get_or_insert(key.node, commit.at)
    newest = max(newest, commit.at)
  }
}

// Fails if the node lacks a commit that was saved on all of its nodes.
fn LoggedCommits.check_none_lost(self, node: Node) {
  if @newest_finished.get(node.name) is some(at) and node.last_commit < at {
    fail log_error(node.name, "its log was cut short, and lacks the commit at {at}")
  }
}

// Gives each commit that may be unfinished to those of its nodes that lack it.
fn LoggedCommits.finish(edit self, edit cluster: Cluster) {
  // A node whose log lost its end can lack several. It has to get the oldest first, since it's
  // taken to have every commit that's older than its last.
  @maybe_unfinished.sort_by(commit => commit.at)
  for commit in @maybe_unfinished { cluster.apply(commit) }
}
