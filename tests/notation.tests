// The examples write a sequence as words that alternate, so "a 1 b 2" has the items a and b, the
// joint 1 between them, and the trailing joint 2.
import jointed { Sequence }

pub type Words = Sequence<Text, Text>

pub fn parse(text: Str) -> Words {
  var items = List<Text>(), joints = List<Text>()
  for at, word in text.words().list() {
    if at % 2 == 0 { items.push(word) } else { joints.push(word) }
  }

  Sequence.from_parts(items, joints)
}

pub fn show(sequence: Words) -> Text {
  var words = List<Text>()
  for at, item in sequence.items {
    words.push(item)
    if sequence.joint_after(at) is some(joint) { words.push(joint) }
  }

  words.join(" ")
}
