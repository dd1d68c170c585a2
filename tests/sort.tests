import jointed { Policy, Sequence }
import ./notation { NoJoint, Recorder, add, make, outcome, parse, policies, show, shuffled }

fn sort_by<K: Ordered>(text: Str, key: fn(Text) -> K, policy: Policy<Text>) -> Text {
  var words = parse(text)
  discarded = words.sort_by(key, policy, make)
  outcome(words, discarded)
}

fn letter(item: Text) -> Text { item }
fn length(item: Text) -> Int { item.size }

test "the policy chooses the joints of sorted items" {
  expect sort_by(shuffled, letter, :keep_left) == "a 2 b 4 c 1 d 3 e"
  expect sort_by(shuffled, letter, :merge(add)) == "a 2 b 4 c 1 d 3 e"
  expect sort_by(shuffled, letter, :keep_right) == "a 4 b 1 c 2 d 3 e"
  expect sort_by(shuffled, letter, :make_new) == "a (ab) b (bc) c (cd) d 3 e / 1 2 4"
}

test "ties keep their order" {
  expect sort_by("bb 1 c 2 aa 3 d 4", length, :keep_left) == "c 2 d 4 bb 1 aa 3"
  expect sort_by("bb 1 c 2 aa 3 d 4", length, :keep_right) == "c 3 d 1 bb 2 aa 4"
}

test "sorting what's in order changes nothing" {
  text = each(shuffled, "a 1", "a", "")
  expect sort_by(text, length, each(policies)) == text
}

test "a key can borrow from its item" {
  var words = parse("bb 1 d 2 aa 3 c")
  _ = words.sort_by(item => (item.size, item[..]), :keep_left, make)
  expect words.items == ["c", "d", "aa", "bb"]
}

test "keys that aren't numbers go last, and don't disturb the rest" {
  var words = parse("3 , y , 1 , x , 2")
  _ = words.sort_by(item => item.to_float() else (0.0 / 0.0), :keep_left, make)
  expect show(words) == "1 , 2 , 3 , y , x"
}

// Sorts the items a, b, c and so on, whose keys are listed in that order.
fn sort_by_listed<K: Ordered + Copy>(text: Str, keys: [K]) -> Text {
  sort_by(text, item => keys[item[0] - 'a'], :keep_left)
}

test "the two zeros tie, and a NaN goes after infinity" {
  keys = [0.0, 0.0 / 0.0, -0.0, F64.infinity(), -F64.infinity()]
  expect sort_by_listed("a 1 b 2 c 3 d 4 e", keys) == "e 2 a 1 c 3 d 4 b"
}

test "a key with a NaN in it goes last, however it begins" {
  keys = [(0, 0.0 / 0.0), (2, 1.0), (1, 1.0)]
  expect sort_by_listed("a 1 b 2 c", keys) == "c 2 b 1 a"
}

data NoKey { item: Text }

test "a sort whose key fails stops there and changes nothing" {
  (text, wanted) = each((shuffled, "caedb"), ("c 1 b 2 a", "cb"), ("b", "b"))
  var words = parse(text), asked = "", recorder = Recorder {}
  expect words.sort_by(
    item => {
      asked.add(item)
      if item == "b" { fail NoKey { item } }
      item
    },
    :make_new,
    (left, right) => recorder.make(left, right),
  ) fails NoKey { item: "b" }

  expect asked == wanted and recorder.requested.is_empty() and show(words) == text
}

test "a sort whose third request fails changes nothing" {
  var words = parse(shuffled), recorder = Recorder { refused: "(cd)" }
  expect words.sort_by(
    letter,
    :make_new,
    (left, right) => recorder.make(left, right),
  ) fails NoJoint { wanted: "(cd)" }

  expect recorder.requested == ["(ab)", "(bc)", "(cd)"] and show(words) == shuffled
}
