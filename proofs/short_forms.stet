// Each short form does just what a core edit does, so all that's proved of those holds for it too.

part of proved

pub type ShortEdit =
  | insert(Int, Int)
  | push(Int)
  | prepend(Numbers)
  | remove(Int)
  | move(Int, Int)
  | reverse_all

fn ShortEdit.is_in_range(self, size: Size) -> Bool {
  match self {
    :insert(at, _) => 0 <= at <= size
    :remove(at) => 0 <= at < size
    :move(at, to) => 0 <= at < size and 0 <= to < size
    :push(_) | :prepend(_) | :reverse_all => true
  }
}

// All that a caller can see of an edit. `discarded` is none if the edit failed.
data Outcome {
  numbers: Numbers,
  maker: Maker,
  removed: List<Int> = [],
  discarded: List<Int>? = none,
}

pub fn short_form_is_core_edit(
  numbers: Numbers,
  change: ShortEdit,
  policy: Policy<Int>,
  maker: Maker,
) -> Bool {
  require change.is_in_range(numbers.items.size)

  claim never panics
  claim result

  var short = Outcome { numbers, maker }, core = Outcome { numbers, maker }
  short.use_short_form(change, policy) catch _ {}
  core.use_core_edit(change, policy) catch _ {}
  short == core
}

fn Outcome.use_short_form(edit self, change: ShortEdit, policy: Policy<Int>) {
  require change.is_in_range(@numbers.items.size)

  @discarded = match change {
    :insert(at, item) =>
      @numbers.insert(at, item, policy, (left, right) => @maker.next(left, right))
    :push(item) => @numbers.push(item, policy, (left, right) => @maker.next(left, right))
    :prepend(other) => @numbers.prepend(other, policy, (left, right) => @maker.next(left, right))
    :remove(at) => {
      (item, discarded) = @numbers.remove(at, policy, (left, right) => @maker.next(left, right))
      @removed = [item]
      discarded
    }
    :move(at, to) => @numbers.move(at, to, policy, (left, right) => @maker.next(left, right))
    :reverse_all => @numbers.reverse(policy, (left, right) => @maker.next(left, right))
  }
}

fn Outcome.use_core_edit(edit self, change: ShortEdit, policy: Policy<Int>) {
  require change.is_in_range(@numbers.items.size)

  size = @numbers.items.size
  @discarded = match change {
    :insert(at, item) =>
      @numbers.insert_all(at, alone(item), policy, (left, right) => @maker.next(left, right))
    :push(item) =>
      @numbers.insert_all(size, alone(item), policy, (left, right) => @maker.next(left, right))
    :prepend(other) => {
      var joined = other
      discarded = joined.append(copy @numbers, policy, (left, right) => @maker.next(left, right))
      @numbers = joined
      discarded
    }
    :remove(at) => {
      (run, discarded) = @numbers.cut(at, at + 1, policy, (left, right) => @maker.next(left, right))
      @removed = run.items
      discarded
    }
    :move(at, to) =>
      @numbers.move_range(at, at + 1, to, policy, (left, right) => @maker.next(left, right))
    :reverse_all =>
      @numbers.reverse_range(0, size, policy, (left, right) => @maker.next(left, right))
  }
}

fn alone(item: Int) -> Numbers {
  Numbers.from_parts([item], []) catch _ { never }
}
