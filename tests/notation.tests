// The examples write a sequence as words that alternate, so "a 1 b 2" has the items a and b, the
// joint 1 between them, and the trailing joint 2.
import jointed { Policy, Sequence }

pub type Words = Sequence<Text, Text>

pub const five = "a 1 b 2 c 3 d 4 e"
pub const six = "a 1 b 2 c 3 d 4 e 5 f"
pub const shuffled = "c 1 a 2 e 3 d 4 b"

pub fn parse(text: Str) -> Words {
  var items = List<Text>(), joints = List<Text>()
  for at, word in text.words().list() {
    if at % 2 == 0 { items.push(word) } else { joints.push(word) }
  }

  Sequence.from_parts(items, joints)
}

pub fn show(sequence: Words) -> Text {
  var words = List<Text>()
  for at, item in sequence.items {
    words.push(item)
    if sequence.joint_after(at) is some(joint) { words.push(joint) }
  }

  words.join(" ")
}

// A new joint names the items that it was made for, with $ for the end.
pub fn make(left: Text, right: read Text?) -> Text { "({left}{right else "$"})" }

pub data NoJoint { wanted: Text }

// Makes joints as `make` does, and lists all that it's asked for. It fails for `refused`, if any.
pub data Recorder { refused: Text? = none, requested: List<Text> = [] }

pub fn Recorder.make(edit self, left: Text, right: read Text?) -> Text fails NoJoint {
  wanted = make(left, right)
  @requested.push(wanted)
  if wanted == @refused { fail NoJoint { wanted } }
  wanted
}

pub fn add(left: Text, right: Text) -> Text { "{left}+{right}" }

// Merges as `add` does, but shows which joints were merged first.
pub fn bracket(left: Text, right: Text) -> Text { "({left}+{right})" }

// Shows a sequence, and then any joints that its edit discarded.
pub fn outcome(sequence: Words, discarded: [Text]) -> Text {
  if discarded.is_empty() { show(sequence) } else { "{show(sequence)} / {discarded.join(" ")}" }
}

pub const policies: List<Policy<Text>> = [:keep_left, :keep_right, :merge(add), :make_new]
