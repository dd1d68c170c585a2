// Holds an edit as data, so that one test can try many of them.
import jointed { BadPosition, Policy }
import ./notation { Recorder, Words }

// There's a case for each of the package's edits, short forms included. A filter holds the items to
// keep, and a sort holds the items in the order that their keys give.
pub type Edit =
  | insert(Int, Text)
  | push(Text)
  | insert_all(Int, Words)
  | append(Words)
  | prepend(Words)
  | remove(Int)
  | cut(Int, Int)
  | move(Int, Int)
  | move_range(Int, Int, Int)
  | reverse_all
  | reverse_range(Int, Int)
  | swap(Int, Int)
  | filter(List<Text>)
  | sort_by(List<Text>)
  | rearrange(List<Int>)

// All that a caller can see of an edit. `removed_joints` are those inside a run that's cut out.
pub data Outcome {
  words: Words,
  removed: List<Text> = [],
  removed_joints: List<Text> = [],
  requested: List<Text> = [],
  discarded: List<Text>,
}

// For comparing edits that may ask for their new joints in different orders.
pub fn Outcome.with_requests_sorted(self) -> Outcome {
  Outcome { ..self, requested: @requested.sorted() }
}

// Makes the real edit on a copy of `original`.
pub fn actual(original: Words, change: Edit, policy: Policy<Text>) -> Outcome {
  var words = copy original, recorder = Recorder {}
  outcome = apply(edit words, change, policy, (left, right) => recorder.make(left, right))
  Outcome { ..outcome, requested: recorder.requested }
}

// Makes the real edit in place. It leaves `requested` empty, since only `make` sees that.
pub fn apply<E>(
  edit words: Words,
  change: Edit,
  policy: Policy<Text>,
  make: fn(Text, read Text?) -> Text fails E,
) -> Outcome fails BadPosition | E {
  discarded = match change {
    :insert(at, item) => words.insert(at, item, policy, make)
    :push(item) => words.push(item, policy, make)
    :insert_all(at, run) => words.insert_all(at, run, policy, make)
    :append(other) => words.append(other, policy, make)
    :prepend(other) => words.prepend(other, policy, make)
    :move(at, to) => words.move(at, to, policy, make)
    :move_range(start, end, to) => words.move_range(start, end, to, policy, make)
    :reverse_all => words.reverse(policy, make)
    :reverse_range(start, end) => words.reverse_range(start, end, policy, make)
    :swap(first, second) => words.swap(first, second, policy, make)
    :sort_by(sorted) => words.sort_by(item => sorted.find(item) else never, policy, make)
    :remove(at) => {
      (item, joints) = words.remove(at, policy, make)
      return Outcome { words, removed: [item], discarded: joints }
    }
    :cut(start, end) => {
      (run, joints) = words.cut(start, end, policy, make)
      return Outcome { words, removed: run.items, removed_joints: run.joints, discarded: joints }
    }
    :filter(kept) => {
      (removed, joints) = words.filter(item => kept.has(item), policy, make)
      return Outcome { words, removed, discarded: joints }
    }
    :rearrange(order) => {
      (removed, joints) = words.rearrange(order, policy, make)
      return Outcome { words, removed, discarded: joints }
    }
  }

  Outcome { words, discarded }
}
