// All the versions of one key.
import ./timestamp { Timestamp }

// A deletion is a version with no value.
pub data Version { at: Timestamp, value: Text? }

pub type History { pub readonly versions: List<Version> = [] }
  claim every j in 0..@versions.size {
    every i in 0..j { @versions[i].at < @versions[j].at }
  }

pub fn History.new() -> History { History {} }

// Whether `found` is what a reader at `at` should get: the newest version that's no later.
pub spec fn is_newest(found: Version?, versions: [Version], at: Timestamp) -> Bool {
  newest = found else return every version in versions { version.at > at }
  versions.has(newest)
    and newest.at <= at
    and every version in versions { version.at <= newest.at or version.at > at }
}

fn History.count_through(self, at: Timestamp) -> Int {
  claim 0 <= result <= @versions.size
  claim every i in 0..@versions.size { (i < result) == (@versions[i].at <= at) }

  @versions.partition_point(version => version.at <= at)
}

pub fn History.version_at(self, at: Timestamp) -> Version? {
  claim is_newest(result, @versions, at)

  @versions.get(@count_through(at) - 1)
}

// When the key was last written at or before `at`.
pub fn History.last_change(self, at: Timestamp) -> Timestamp? {
  claim result == @version_at(at)?.at

  @versions.get(@count_through(at) - 1)?.at
}

// When the key was first written after `at`.
pub fn History.next_change(self, at: Timestamp) -> Timestamp? {
  claim if result is some(next) {
    next > at and any version in @versions { version.at == next }
  }

  claim every version in @versions {
    if version.at > at { result is some(next) and next <= version.at }
  }

  @versions.get(@count_through(at))?.at
}

pub fn History.add(edit self, take version: Version) {
  proved require every earlier in @versions { earlier.at < version.at }
  claim @versions == old @versions + [old version]

  @versions.push(version)
}
