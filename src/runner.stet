// Carries out a script's steps. It touches no files: each step returns what has to be saved.
import ./clocks { ClockOutOfRange }
import ./cluster { Cluster, NodeDown, Save }
import ./job { Job, StepMissing }
import ./node { Node }
import ./record { Key }
import ./script { Line, Step }
import ./timestamp { Millis, Timestamp }
import ./transcript { Transcript }

pub type Runner { cluster: Cluster, jobs: Map<Text, Job> = Map() }

// The text mustn't be shown until the saves are on disk.
pub data Outcome { saves: List<Save>, text: Text, was_refused: Bool, commit: CommitToSave? }

// A commit that has been made in memory. Saving it may still fail.
pub data CommitToSave { transaction: Text, at: Timestamp }

data Refusal { reason: Text }

pub spec fn Runner.is_sound(self) -> Bool {
  every _, job in @jobs { job.is_sound(@cluster) }
}

// What every step keeps, and so what a whole script does.
spec fn Runner.follows(self, before: Runner) -> Bool {
  @cluster.builds_on(before.cluster) and if before.is_sound() { @is_sound() }
}

spec fn Runner.has_new_max_skew(self, before: Runner, max_skew: Int) -> Bool {
  @cluster.max_skew == max_skew and every name: Text {
    if before.jobs.get(name) is some(earlier) {
      @jobs.get(name) is some(job) and job.has_new_max_skew(earlier, max_skew)
    } else {
      not @jobs.has(name)
    }
  }
}

// A job is owed all that was committed before it began, for as long as it's open.
spec fn Runner.keeps_what_is_owed(self, before: Runner) -> Bool {
  every name, job in @jobs {
    every key: Key {
      if before.jobs.get(name) is some(earlier) {
        job.transaction.owed(key) == earlier.transaction.owed(key)
      } else if before.cluster.is_skew_within_limit() {
        job.transaction.owed(key) == before.cluster.versions(key)
      }
    }
  }
}

// A step is missing from its job from when it's refused until it succeeds, and only then.
spec fn Runner.has_updated_missing_steps(
  self,
  line: Line,
  was_refused: Bool,
  before: Runner,
) -> Bool {
  every name, job in @jobs {
    is_for_job = line.step is :begin(owner, _) | :perform(owner, _) and owner == name
    every wording: Text {
      job.missing.has(wording)
        == if is_for_job and wording == line.wording() {
          was_refused
        } else {
          before.jobs.get(name) is some(earlier) and earlier.missing.has(wording)
        }
    }
  }
}

spec fn Runner.is_incomplete_commit(self, step: Step) -> Bool {
  step is :commit(name) and @jobs.get(name) is some(job) and not job.missing.is_empty()
}

// What the proofs assume of the files, which is only tested.
spec fn Runner.can_trust(self, loaded: Node?) -> Bool {
  if loaded is some(node) { @cluster.is_restored_by(node) }
}

pub fn Runner.new(take cluster: Cluster) -> Runner {
  claim result.is_sound()

  Runner { cluster }
}

// The node whose log has to be loaded for this step, if there is one.
pub fn Runner.node_to_load(self, step: Step) -> Text? {
  if step is :start(node) and not @cluster.nodes.has(node) { node } else { none }
}

pub fn Runner.run(edit self, line: Line, take loaded: Node?) -> Outcome {
  claim if (old self).can_trust(old loaded) {
    @follows(old self) and @cluster.is_recorded_by(result.saves, old @cluster)
  }

  // Rule 1.
  claim @keeps_what_is_owed(old self)

  // Rule 7: a `limit` is never refused, and each job stays open, with only its limit changed.
  claim if line.step is :limit(max_skew) {
    not result.was_refused and @has_new_max_skew(old self, max_skew)
  } else {
    @cluster.max_skew == old @cluster.max_skew
  }

  // Rule 3: no node is left with a timestamp above its ceiling, or a commit for the next step to
  // save.
  claim @cluster.has_nothing_to_save()

  // Rule 7: a `limit` has nothing of its own to save.
  claim if line.step is :limit(_) and (old @cluster).has_nothing_to_save() {
    result.saves.is_empty()
  }

  // Rule 8: each job knows which of its steps are missing.
  claim @has_updated_missing_steps(line, result.was_refused, old self)

  // Rule 8: if a job lacks a step, its commit is refused. It stays open, and no version is added.
  claim if (old self).is_incomplete_commit(line.step) {
    result.was_refused
      and identical(@jobs, old @jobs)
      and every key: Key { @cluster.versions(key) == (old @cluster).versions(key) }
  }

  // Rule 9: each commit is named, in case it can't be saved.
  claim if line.step is :commit(name) and not result.was_refused {
    result.commit is some(commit) and commit.transaction == name
  } else {
    result.commit is none
  }

  var out = Transcript(), was_refused = false
  commit = @carry_out(line.step, loaded, edit out) catch failure {
    reason = match failure {
      Refusal(refusal) => refusal.reason
      NodeDown(down) => "{down.node} is down"
      StepMissing(step) => "{step.transaction} is missing a step: {step.line}"
      ClockOutOfRange(clock) => "{clock.node}'s clock would be out of range"
    }

    out.say("refused: {reason}")
    was_refused = true
    none
  }

  prove if (old self).can_trust(old loaded) { @follows(old self) }
  @update_missing_steps(line, was_refused)

  spec stepped = @cluster
  saves = @cluster.take_saves()
  prove @cluster.builds_on(stepped)
  prove if stepped.builds_on(old @cluster) { @cluster.builds_on(old @cluster) }
  Outcome { saves, text: "> {line.text}\n{out.text}", was_refused, commit }
}

fn Runner.update_missing_steps(edit self, line: Line, was_refused: Bool) {
  claim if (old self).is_sound() { @is_sound() }
  claim every name, job in @jobs {
    (old @jobs).get(name) is some(earlier) and identical(job.transaction, earlier.transaction)
  }

  claim @has_updated_missing_steps(line, was_refused, old self)
  claim if line.step is :commit(_) | :limit(_) { identical(self, old self) }

  :begin(name, _) | :perform(name, _) = line.step else return
  edit job = @jobs.get(name) else return
  job.update_missing_steps(line, was_refused)
}

// The end of the transcript.
pub fn Runner.finish(take self) -> Text {
  @jobs.keys().sorted().map(name => "{name} was left open, and is aborted\n").join("")
}

fn Runner.carry_out(
  edit self,
  step: Step,
  take loaded: Node?,
  edit out: Transcript,
) -> CommitToSave? {
  claim if (old self).can_trust(old loaded) {
    @cluster.builds_on(old @cluster) and @cluster.has_queued_all_since(old @cluster)
  }

  claim if (old self).is_sound() {
    every name, job in @jobs {
      job.is_sound(@cluster) or ((old @jobs).get(name) is some(earlier) and identical(job, earlier))
    }
  }

  claim if step is :limit(_) and (old @cluster).has_nothing_to_save() {
    @cluster.has_nothing_to_save()
  }

  claim if (old self).is_incomplete_commit(step) { fails and identical(self, old self) }
  claim @keeps_what_is_owed(old self)
  claim every name, job in @jobs {
    if (old @jobs).get(name) is some(earlier) {
      identical(job.missing, earlier.missing)
    } else {
      job.missing.is_empty()
    }
  }

  match step {
    :tick(by) => @move_clocks(@cluster.clocks.readings.keys(), by, edit out)
    :drift(node, by) => @move_clocks([node], by, edit out)
    :limit(max_skew) => @set_max_skew(max_skew, edit out)
    :kill(node) => @kill(node, edit out)
    :start(name) => {
      node = take loaded else fail Refusal { reason: "{name} is already up" }
      out.say("{name} is up, and its timestamps resume above {node.latest}")
      @cluster.start(node)
    }
    :begin(name, gateway) => {
      if @jobs.has(name) { fail Refusal { reason: "{name} is already open" } }
      @jobs[name] = Job.begin(name, gateway, edit @cluster, edit out)
    }
    :perform(name, operation) => {
      edit job = @jobs.get(name) else fail not_open(name)
      job.perform(operation, edit @cluster, edit out)
    }
    :commit(name) => {
      edit job = @jobs.get(name) else fail not_open(name)
      job.commit(edit @cluster, edit out)
      at = job.transaction.at
      _ = @jobs.swap_remove(name)
      return CommitToSave { transaction: name, at }
    }
    :abort(name) => {
      if @jobs.swap_remove(name) is none { fail not_open(name) }
      out.say("{name} is aborted")
    }
  }

  none
}

fn not_open(name: Str) -> Refusal { Refusal { reason: "{name} isn't open" } }

fn Runner.move_clocks(edit self, nodes: [Text], by: Int, edit out: Transcript) {
  @cluster.move_clocks(nodes, by)
  out.clocks(@cluster)
}

fn Runner.set_max_skew(edit self, max_skew: Millis, edit out: Transcript) {
  claim @has_new_max_skew(old self, max_skew) and @follows(old self)

  @cluster.set_max_skew(max_skew)
  for _, edit job in @jobs { job.set_max_skew(max_skew) }

  out.clocks(@cluster)
  for name in @jobs.keys().sorted() {
    out.windows_with_name(name, @jobs[name].transaction, @cluster)
  }
}

fn Runner.kill(edit self, node: Str, edit out: Transcript) {
  // It aborts just the jobs that began there, and leaves the others as they were.
  claim every name: Text {
    if (old @jobs).get(name) is some(job) and (fails or job.transaction.gateway != node) {
      @jobs.get(name) is some(kept) and identical(kept, job)
    } else {
      not @jobs.has(name)
    }
  }

  @cluster.kill(node)
  out.say("{node} is down")
  names = @jobs.keys().sorted()
  for done, name in names {
    // Without this, the proof takes a long search and is easily lost.
    invariant every other: Text {
      if (old @jobs).get(other) is some(job)
          and not (job.transaction.gateway == node and names[..done].has(other)) {
        @jobs.get(other) is some(kept) and identical(kept, job)
      } else {
        not @jobs.has(other)
      }
    }

    if @jobs[name].transaction.gateway == node {
      _ = @jobs.swap_remove(name)
      out.say("{name} began there, and is aborted")
    }
  }
}
