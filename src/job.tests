import ./cluster { NodeDown }
import ./helpers { a_x, b_x, c_x, everywhere, new_cluster, on }

fn begun(gateway: Str, operations: [Operation], edit cluster: Cluster) -> Job {
  var out = Transcript()
  var job = Job.begin("job", gateway, edit cluster, edit out)
  for operation in operations { job.perform(operation, edit cluster, edit out) }
  job
}

fn commit_from(gateway: Str, operations: [Operation], edit cluster: Cluster) {
  var job = begun(gateway, operations, edit cluster), out = Transcript()
  job.commit(edit cluster, edit out)
}

fn Job.said(edit self, operation: Operation, edit cluster: Cluster) -> List<Text> {
  var out = Transcript()
  @perform(operation, edit cluster, edit out)
  out.text.lines().map(line => Text(line.trim()))
}

// Node b's clock is 8 ahead, and has committed b/x at 1008.1.
fn cluster_with_fast_commit() -> Cluster {
  var cluster = new_cluster()
  cluster.move_clocks(["b"], 8)
  commit_from("b", [:put(b_x, "ready")], edit cluster)
  cluster
}

test "a job advances when its earlier read is unchanged" {
  var cluster = cluster_with_fast_commit()
  var job = begun("a", [:get(a_x)], edit cluster)
  expect job.said(:get(b_x), edit cluster) == [
    "first visit to b, whose timestamps have reached 1008.1",
    "version 1008.1 of b/x is in doubt: it's inside (1000.0, 1008.1]",
    "job advances from 1000.0 to 1008.1: 1 earlier read unchanged",
    `b/x = "ready" (version 1008.1)`,
    "window: a none, b none, c (1008.1, 1010.*]",
  ]
}

test "a job restarts when its earlier read has changed, and works out its writes again" {
  var cluster = cluster_with_fast_commit()
  var job = begun("a", [:append(a_x, "mine")], edit cluster)
  commit_from("a", [:put(a_x, "theirs")], edit cluster)
  expect job.said(:get(b_x), edit cluster)[2..] == [
    "job can't advance to 1008.1: it read a/x, which changed at 1000.2",
    "job restarts at 1008.1, and repeats 2 steps",
    `a/x = "theirs" (version 1000.2)`,
    `a/x will be "theirs mine" on commit`,
    `b/x = "ready" (version 1008.1)`,
    "window: a none, b none, c (1008.1, 1010.*]",
  ]
}

test "a restart closes the window on its node, even past the version that was in doubt" {
  var cluster = cluster_with_fast_commit()
  commit_from("b", [:put(Key { node: "b", name: "y" }, "later")], edit cluster)
  var job = begun("a", [:get(a_x)], edit cluster)
  commit_from("a", [:put(a_x, "theirs")], edit cluster)
  expect job.said(:get(b_x), edit cluster)[1..] == [
    "version 1008.1 of b/x is in doubt: it's inside (1000.0, 1008.3]",
    "job can't advance to 1008.1: it read a/x, which changed at 1000.2",
    "job restarts at 1008.3, and repeats 2 steps",
    `a/x = "theirs" (version 1000.2)`,
    `b/x = "ready" (version 1008.1)`,
    "window: a none, b none, c (1008.3, 1010.*]",
  ]
}

test "a read that's refused isn't a first visit, so no window narrows unexplained" {
  var cluster = cluster_with_fast_commit()
  var job = begun("c", [:get(a_x)], edit cluster)
  a = cluster.nodes["a"]
  cluster.kill("a")
  expect job.said(:get(b_x), edit cluster) fails NodeDown { node: "a" }
  cluster.start(a)
  expect job.said(:get(b_x), edit cluster)[0]
    == "first visit to b, whose timestamps have reached 1008.1"
}

test "a job says why it ignores a later version" {
  var cluster = new_cluster()
  var job = begun("a", [], edit cluster)
  commit_from("a", [:put(a_x, "soon")], edit cluster)
  cluster.move_clocks(["a", "b", "c"], 11)
  commit_from("b", [:put(b_x, "late")], edit cluster)
  expect job.said(:get(a_x), edit cluster)[0]
    == "version 1000.2 of a/x is ignored: it was written after the first visit to a"
  expect job.said(:get(b_x), edit cluster)[1]
    == "version 1011.1 of b/x is ignored: it's past the skew limit, 1010.*"
}

test "a job reads its own writes and deletions" {
  var cluster = cluster_with_fast_commit()
  var job = begun("a", [:put(a_x, "mine"), :delete(b_x)], edit cluster)
  expect job.said(:get(a_x), edit cluster)[0] == `a/x = "mine" (own write)`
  expect job.said(:get(b_x), edit cluster)[0] == "b/x = nothing (own write)"
}

test "jobs that append to one key at the same time lose nothing" {
  var cluster = cluster_with_fast_commit(), out = Transcript()
  var jobs = ["b", "a", "c"].map(node => begun(node, [:append(b_x, node)], edit cluster))
  for edit job in jobs { job.commit(edit cluster, edit out) }
  expect cluster.history(b_x).versions[3].value == "ready b a c"
}

test "a job's own write hides a version from its scan's list, but not from the doubt" {
  var cluster = cluster_with_fast_commit()
  var job = begun("a", [:delete(b_x), :put(a_x, "mine")], edit cluster)
  expect job.said(:scan(everywhere("")), edit cluster) == [
    "first visit to b, whose timestamps have reached 1008.1",
    "first visit to c, whose timestamps have reached 0.0",
    "version 1008.1 of b/x is in doubt: it's inside (1000.0, 1008.1]",
    "job advances from 1000.0 to 1008.1: no earlier reads",
    `a/x = "mine" (own write)`,
    "1 entry under */",
    "window: a none, b none, c none",
  ]
}

test "a job's own write doesn't hide a change from its scan's recheck" {
  var cluster = cluster_with_fast_commit()
  var job = begun("a", [:put(a_x, "mine"), :scan(on("a", ""))], edit cluster)
  commit_from("a", [:put(a_x, "theirs")], edit cluster)
  expect job.said(:get(b_x), edit cluster)[2]
    == "job can't advance to 1008.1: it scanned a/, where a/x changed at 1000.2"
}

test "a clear deletes what's there when it commits, and keeps what its job wrote afterward" {
  var cluster = cluster_with_fast_commit(), out = Transcript()
  var job = begun("a", [:clear(everywhere("x")), :append(b_x, "kept")], edit cluster)
  commit_from("c", [:put(c_x, "theirs")], edit cluster)
  job.commit(edit cluster, edit out)
  expect cluster.history(b_x).versions.map(version => version.value) == ["ready", "kept"]
  expect cluster.history(c_x).versions.map(version => version.value) == ["theirs", none]
}

test "a clear that found nothing still needs its nodes to commit" {
  var cluster = new_cluster(), out = Transcript()
  var job = begun("a", [:clear(on("b", ""))], edit cluster)
  cluster.kill("b")
  expect job.commit(edit cluster, edit out) fails NodeDown { node: "b" }
}
