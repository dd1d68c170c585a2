part of proved

pub fn connect(take items: List<Int>, edit maker: Maker) -> Numbers {
  require maker.made.is_empty()

  claim never panics
  claim fails == (Maker.next failed) and is_asked_once_per_request()
  claim before Maker.next { Maker.next never failed }
  claim if succeeds { result.joints == maker.made and is_as_requested(result) }

  Numbers.connect(items, (left, right) => maker.next(left, right))
}
