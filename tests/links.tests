// What the two plain models share.
import ./notation { Words }

// A joint, with the names of the items on each side. The end is called $.
pub data Link { left: Text, joint: Text, right: Text }

pub fn links_of(words: Words) -> List<Link> {
  List.filled_by(words.joints.size, at => Link {
    left: words.items[at],
    joint: words.joints[at],
    right: words.items.get(at + 1) else "$",
  })
}

pub data Slot { left: Text, right: Text, joint: Text? = none }

// Gives each slot that has no joint yet the first one that suits it.
pub fn fill(edit slots: List<Slot>, edit unused: List<Link>, suits: fn(Slot, Link) -> Bool) {
  for edit slot in slots {
    if slot.joint is none and unused.find_where(link => suits(slot, link)) is some(at) {
      slot.joint = unused.remove(at).joint
    }
  }
}

// Every shape of sequence with up to `most` items, whose items and joints all differ.
pub fn all_sequences(prefix: Str, most: Int) -> List<Words> {
  var all = List<Words>()
  for size in 0..=most {
    for joints in max(size - 1, 0)..=size {
      all.push(
        Words.from_parts(
          List.filled_by(size, n => "{prefix}{n}"),
          List.filled_by(joints, n => "after_{prefix}{n}"),
        )
      )
    }
  }

  all
}
