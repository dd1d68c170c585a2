import jointed { Mismatch, NoItems, Sequence }
import ./notation { NoJoint, Recorder, Words, make, parse, show }

test "parts are accepted only if they alternate" {
  items = List.filled_by(each(0..4), n => "item {n}")
  joints = List.filled_by(each(0..5), n => "joint {n}")
  if joints.size == items.size or joints.size + 1 == items.size {
    expect Words.from_parts(items, joints).into_parts() == (items, joints)
  } else {
    expect Words.from_parts(items, joints) fails Mismatch { items: items.size, joints: joints.size }
  }
}

expect "{Mismatch { items: 3, joints: 1 }}" == "3 items can't alternate with 1 joint"
expect "{NoItems {}}" == "a trailing joint needs an item to follow"
expect parse("a 1 b") == parse("a 1 b") and parse("a 1 b") != parse("a 1 b 2")
expect show(Words.connect(["a", "b", "c"], make)) == "a (ab) b (bc) c"
expect show(Words.connect(["a"], make)) == "a" and show(Words.connect([], make)) == ""

test "connecting asks for each joint once, in order" {
  var recorder = Recorder {}
  words = Words.connect(["a", "b", "c", "d"], (left, right) => recorder.make(left, right))
  expect show(words) == "a (ab) b (bc) c (cd) d"
  expect recorder.requested == words.joints
}

test "connecting stops at the first joint that can't be made" {
  wanted: List<Text> = ["(ab)", "(bc)", "(cd)"]
  at = each(0..3)
  refused = wanted[at]
  var recorder = Recorder { refused }
  expect Words.connect(
    ["a", "b", "c", "d"],
    (left, right) => recorder.make(left, right),
  ) fails NoJoint { wanted: refused }

  expect recorder.requested == wanted[..at + 1]
}

test "items and joints can be changed in place" {
  var words = parse("a 1 b 2")
  if edit words.item(1) is some(item) { item.add("!") }
  if edit words.joint_after(0) is some(joint) { joint = "7" }
  if edit words.trailing() is some(joint) { joint = "8" }
  expect show(words) == "a 7 b! 8"
}

test "nothing is found beyond either end" {
  words = parse("a 1 b")
  expect words.item(each(-1, 2)) is none
  expect words.joint_after(each(-1, 1)) is none
  expect words.trailing() is none and Words.new().trailing() is none
}

test "a trailing joint can be added, replaced and removed" {
  var words = parse("a 1 b")
  expect words.set_trailing("2") is none
  expect words.set_trailing("3") == "2"
  expect show(words) == "a 1 b 3"
  expect words.remove_trailing() == "3"
  expect words.remove_trailing() is none
  expect show(words) == "a 1 b"
}

test "an empty sequence has no trailing joint" {
  var words = Words.new()
  expect words.set_trailing("1") fails NoItems {}
  expect not words.has_trailing()
  expect words.remove_trailing() is none
}

unique type Wagon { number: Int }
unique type Coupler { number: Int }

fn keep_first(take first: Coupler, take _second: Coupler) -> Coupler { first }
fn couple(wagon: Wagon, _next: read Wagon?) -> Coupler { Coupler { number: wagon.number } }

test "items and joints needn't be copyable" {
  var train =
    Sequence<Wagon, Coupler>.connect(List.filled_by(4, number => Wagon { number }), couple)
  _ = train.move(1, 3, :merge(keep_first), couple)
  _ = train.push(Wagon { number: 4 }, :keep_left, couple)
  (wagon, spares) = train.remove(1, :keep_right, couple)
  expect wagon.number == 2 and spares.map(spare => spare.number) == [0]
  expect train.joints.map(coupler => coupler.number) == [2, 3, 1]
}

test "runs that can't be copied can be cut, reordered and joined" {
  var train =
    Sequence<Wagon, Coupler>.connect(List.filled_by(5, number => Wagon { number }), couple)
  (run, _) = train.cut(1, 3, :keep_left, couple)
  _ = train.prepend(run, :keep_left, couple)
  _ = train.reverse(:keep_left, couple)
  rear = train.split_off(3)
  _ = train.insert(0, Wagon { number: 5 }, :keep_left, couple)
  _ = train.append(rear, :keep_left, couple)
  _ = train.set_trailing(Coupler { number: 9 })
  expect train.items.map(wagon => wagon.number) == [5, 4, 3, 0, 2, 1]
  expect train.joints.map(coupler => coupler.number) == [5, 3, 0, 2, 1, 9]
}

test "what can't be copied can be filtered, sorted and rearranged" {
  var train =
    Sequence<Wagon, Coupler>.connect(List.filled_by(6, number => Wagon { number }), couple)
  (filtered, _) = train.filter(wagon => wagon.number != 2, :merge(keep_first), couple)
  _ = train.sort_by(wagon => -wagon.number, :keep_left, couple)
  (left_out, spares) = train.rearrange([3, 0, 1], :make_new, couple)
  expect filtered.map(wagon => wagon.number) == [2]
  expect left_out.map(wagon => wagon.number) == [3, 0]
  expect spares.map(spare => spare.number) == [3, 1, 0]
  expect train.items.map(wagon => wagon.number) == [1, 5, 4]
  expect train.joints.map(coupler => coupler.number) == [1, 4]
}

test "what can't be copied can be swapped" {
  var train =
    Sequence<Wagon, Coupler>.connect(List.filled_by(6, number => Wagon { number }), couple)
  _ = train.swap(1, 4, :keep_right, couple)
  spares = train.swap(5, 0, :make_new, couple)
  expect spares.map(spare => spare.number) == [3, 4]
  expect train.items.map(wagon => wagon.number) == [5, 4, 2, 3, 1, 0]
  expect train.joints.map(coupler => coupler.number) == [5, 1, 2, 0, 1]
}

test "an item or a joint that's none isn't lost in a rearrangement" {
  var gaps = Sequence<Int?, Int?>.from_parts([none, 1, none, 3], [none, 1, none])
  (removed, discarded) = gaps.rearrange([3, 0, 1], :make_new, (_, _) => none)
  expect gaps.items == [3, none, 1] and gaps.joints == [none, none]
  expect removed == [none] and discarded == [1, none]
}

test "a new joint that's none isn't lost in a swap" {
  var gaps = Sequence<Int, Int?>.from_parts([0, 1, 2, 3, 4], [0, none, 2, 3, 4])
  discarded = gaps.swap(1, 4, :make_new, (_, _) => none)
  expect gaps.joints == [none, none, 2, none, none] and discarded == [0, none, 3, 4]
}
