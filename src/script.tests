import ./helpers { a_x, b_x, on }

fn steps_of(script: Str) -> List<Step> { parse(script, ["a", "b"]).map(line => line.step) }

fn complaint(script: Str) -> Text {
  _ = steps_of(script) catch bad { return "{bad.number}: {bad.problem.message()}" }
  "accepted"
}

test "each kind of step" {
  expect steps_of("# comment\n\n tick 5\r\ndrift a -3\ndrift b +3\nkill a\nstart a")
    == [:tick(5), :drift("a", -3), :drift("b", 3), :kill("a"), :start("a")]
  expect steps_of("begin t at b\ncommit t\nabort t")
    == [:begin("t", "b"), :commit("t"), :abort("t")]
  expect steps_of("get t a/x\nappend t b/x v\ndelete t b/x")
    == [:perform("t", :get(a_x)), :perform("t", :append(b_x, "v")), :perform("t", :delete(b_x))]
}

test "a limit is a whole number from 0 to 10^18" {
  expect steps_of("limit 0\nlimit 1000000000000000000")
    == [:limit(0), :limit(1_000_000_000_000_000_000)]
  for word in ["-1", "1000000000000000001", "9223372036854775808", "1.5", "1e3", "5ms", "a"] {
    expect complaint("limit {word}") == "1: expected a limit from 0 to 10^18, but found {word}"
  }

  expect complaint(each("limit", "limit 1 2")) == "1: expected limit MILLISECONDS"
}

test "a value is the rest of its line, and a name may have slashes" {
  expect steps_of("put\tt  a/météo/2026   run  #7 ")
    == [:perform("t", :put(Key { node: "a", name: "météo/2026" }, "run  #7"))]
}

test "a prefix is on one node or on all, and its start is literal and may be empty" {
  start = each("", "x", "sea/2", "*", "/")
  expect steps_of("scan t b/{start}") == [:perform("t", :scan(on("b", start)))]
  expect steps_of("clear t b/{start}") == [:perform("t", :clear(on("b", start)))]
  expect steps_of("scan t */{start}")
    == [:perform("t", :scan(Prefix { place: "*", nodes: ["a", "b"], start }))]
}

test "a prefix needs a slash and a known node, and only a prefix may use *" {
  for prefix in ["a", "*", "/x"] {
    expect complaint("{each("scan", "clear")} t {prefix}")
      == "1: expected NODE/START or */START, but found {prefix}"
  }

  expect complaint("scan t a*/") == "1: there's no node called a*"
  expect complaint("get t */x") == "1: there's no node called *"
  expect complaint(each("scan t", "scan t a/ b/")) == "1: expected scan TRANSACTION NODE/START"
}

test "a mistake is reported with its line" {
  expect complaint("\n# one\nfly") == "3: there's no step called fly"
  expect complaint("put t a/x") == "1: expected put TRANSACTION NODE/NAME VALUE"
  expect complaint("commit t now") == "1: expected commit TRANSACTION"
  expect complaint(each("kill z", "get t z/x", "begin t at z")) == "1: there's no node called z"
  expect complaint("tick -1") == "1: time can't pass backward; use drift to set a clock back"
  for key in ["x", "a/", "/x"] {
    expect complaint("get t {key}") == "1: expected NODE/NAME, but found {key}"
  }

  for number in ["1.5", "9223372036854775808"] {
    expect complaint("tick {number}") == "1: {number} isn't a whole number that fits in 64 bits"
  }
}

test "an odd character is either a space or part of a word, and never shifts the value" {
  for code in 0..256 {
    if code == 10 { continue }  // That ends the line.
    odd = Char(u8(code))
    expect steps_of("put {odd}t{odd} a/x{odd} v") is [:perform(_, :put(_, "v"))]
  }
}
