import jointed { Policy }
import ./notation { NoJoint, Recorder, add, bracket, make, outcome, parse, policies, show, six }

// Keeps the letters in `kept`. Returns the removed items, and the sequence with what it discarded.
fn filter(text: Str, kept: Str, policy: Policy<Text>) -> (Text, Text) {
  var words = parse(text)
  (removed, discarded) = words.filter(item => kept.contains(item), policy, make)
  (removed.join(" "), outcome(words, discarded))
}

const three = "a 1 b 2 c 3"

test "the policy says which joint closes each gap" {
  expect filter(six, "bef", :keep_left) == ("a c d", "b 2 e 5 f / 1 3 4")
  expect filter(six, "bef", :keep_right) == ("a c d", "b 4 e 5 f / 1 2 3")
  expect filter(six, "bef", :merge(add)) == ("a c d", "b 2+3+4 e 5 f / 1")
  expect filter(six, "bef", :make_new) == ("a c d", "b (be) e 5 f / 1 2 3 4")
}

test "there's a trailing joint until the last item goes" {
  expect filter(three, "a", :keep_left) == ("b c", "a 1 / 2 3")
  expect filter(three, "a", :keep_right) == ("b c", "a 3 / 1 2")
  expect filter(three, "a", :merge(add)) == ("b c", "a 1+2+3")
  expect filter(three, "a", :make_new) == ("b c", "a (a$) / 1 2 3")
  expect filter(three, "", each(policies)) == ("a b c", " / 1 2 3")
}

test "joints are merged from the first to the last" {
  expect filter(six, "bef", :merge(bracket)).1 == "b ((2+3)+4) e 5 f / 1"
  expect filter(three, "a", :merge(bracket)).1 == "a ((1+2)+3)"
}

test "keeping everything changes nothing, and asks for no joint" {
  text = each(six, three, "a", "")
  var words = parse(text), recorder = Recorder {}
  (removed, discarded) =
    words.filter(_ => true, each(policies), (left, right) => recorder.make(left, right))
  expect outcome(words, discarded) == text and removed.is_empty() and recorder.requested.is_empty()
}

data Undecided { item: Text }

// Keeps b, e and f, and lists all that it's asked about. It fails for `refused`, if any.
data Tester { refused: Text? = none, asked: Text = "" }

fn Tester.keeps(edit self, item: Text) -> Bool {
  @asked.add(item)
  if item == @refused { fail Undecided { item } }
  "bef".contains(item)
}

test "the test is asked once about each item, in order" {
  var words = parse(six), tester = Tester {}, recorder = Recorder {}
  _ = words.filter(
    item => tester.keeps(item),
    :make_new,
    (left, right) => recorder.make(left, right),
  )
  expect tester.asked == "abcdef" and recorder.requested == ["(be)"]
}

test "a filter whose test fails stops there and changes nothing" {
  var words = parse(six), tester = Tester { refused: "e" }, recorder = Recorder {}
  policy = each(policies)
  expect words.filter(
    item => tester.keeps(item),
    policy,
    (left, right) => recorder.make(left, right),
  ) fails Undecided { item: "e" }
  expect tester.asked == "abcde" and recorder.requested.is_empty() and show(words) == six
}

test "a filter that can't make a joint changes nothing" {
  var words = parse(six), tester = Tester {}, recorder = Recorder { refused: "(be)" }
  expect words.filter(
    item => tester.keeps(item),
    :make_new,
    (left, right) => recorder.make(left, right),
  ) fails NoJoint { wanted: "(be)" }
  expect show(words) == six
}
