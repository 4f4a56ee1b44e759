// The nodes' physical clocks. They're simulated, and move only when a script moves them.
import ./timestamp { Millis }

pub type Clocks {
  pub readonly readings: Map<Text, Millis>,
  pub readonly furthest: Millis,  // the highest reading that any clock has shown
}
  claim every _, reading in @readings { reading <= @furthest }

pub data ClockOutOfRange { node: Text }

pub fn Clocks.new(nodes: [Text], start: Millis) -> Clocks {
  Clocks { readings: Map.of(nodes, node => (node, start)), furthest: start }
}

// How far the slowest clock is behind. A clock that was set back is behind its own past too.
pub fn Clocks.skew(self) -> Int {
  claim every _, reading in @readings { @furthest - reading <= result }
  claim result == 0 or any _, reading in @readings { @furthest - reading == result }

  var skew = 0
  for _, reading in @readings { skew = max(skew, @furthest - reading) }
  skew
}

// It works on a copy, so that a move that fails leaves every clock as it was.
pub fn Clocks.moved(self, nodes: [Text], by: Int) -> Clocks {
  claim if succeeds { @furthest <= result.furthest }
  claim if succeeds and result.furthest != @furthest {
    any _, reading in result.readings { reading == result.furthest }
  }

  claim if succeeds {
    every name, reading in @readings {
      result.readings.get(name) is some(now)
        and now == reading + by * nodes.count(node => node == name)
    }
  }

  var readings = copy @readings
  for node in nodes {
    sum = readings[node].checked_add(by) else fail ClockOutOfRange { node }
    readings[node] = Millis.of(sum) else fail ClockOutOfRange { node }
  }

  var furthest = @furthest
  for _, reading in readings { furthest = max(furthest, reading) }
  Clocks { readings, furthest }
}

test "skew is the gap between the fastest clock and the slowest" {
  clocks = Clocks(["a", "b", "c"], 100)
  expect clocks.skew() == 0
  expect clocks.moved(["a"], 4).moved(["c"], -3).moved(["a", "b", "c"], 50).skew() == 7
}

test "clocks that go back together are skewed" {
  expect Clocks(["a", "b"], 100).moved(["a", "b"], -30).skew() == 30
}

test "a clock stays in range" {
  by = each(-101, Int.min_value(), 1_000_000_000_000_000_000, Int.max_value())
  expect Clocks(["a"], 100).moved(["a"], by) fails ClockOutOfRange { node: "a" }
}
