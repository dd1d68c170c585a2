// A program that uses the package. It replans a delivery round, and then edits a call's arguments
// without losing their comments.
import jointed { Sequence }

data Stop { name: Text, east: Int, north: Int }
data Leg { blocks: Int }
type Route = Sequence<Stop, Leg>

const depot = Stop { name: "Depot", east: 0, north: 0 }

// The route's trailing leg is the way home, so a leg with no next stop leads to the depot.
fn plan_leg(from: Stop, next: read Stop?) -> Leg {
  to = next else depot
  Leg { blocks: (to.east - from.east).abs() + (to.north - from.north).abs() }
}

fn drive_through(first: Leg, second: Leg) -> Leg { Leg { blocks: first.blocks + second.blocks } }

fn print_route(title: Str, route: Route, canceled: [Leg]) {
  var line = title.pad_end(18)
  for at, stop in route.items {
    line.add(stop.name)
    if route.joint_after(at) is some(leg) { line.add(" -{leg.blocks}- ") }
  }

  Console.print("{line}home, canceled {canceled.map(leg => leg.blocks)}")
}

fn replan_round() {
  mill = Stop { name: "Mill", east: 3, north: 0 }
  school = Stop { name: "School", east: 3, north: 4 }
  harbor = Stop { name: "Harbor", east: 8, north: 1 }
  var route = Route.connect([depot, mill, school], plan_leg)
  _ = route.set_trailing(plan_leg(school, none))
  print_route("Planned:", route, [])

  var canceled = route.insert(2, harbor, :make_new, plan_leg)
  print_route("Add Harbor:", route, canceled)

  canceled = route.reverse_range(1, 4, :make_new, plan_leg)
  print_route("Other way round:", route, canceled)

  // The van still drives past the harbor, so its two legs become one.
  (skipped, unused) = route.remove(2, :merge(drive_through), plan_leg)
  print_route("Skip {skipped.name}:", route, unused)
}

fn tidy_round() {
  farm = Stop { name: "Farm", east: 9, north: 2 }
  bakery = Stop { name: "Bakery", east: 1, north: 1 }
  inn = Stop { name: "Inn", east: 2, north: 5 }
  var route = Route.connect([depot, farm, bakery, inn], plan_leg)
  _ = route.set_trailing(plan_leg(inn, none))

  canceled = route.sort_by(stop => plan_leg(depot, stop).blocks, :make_new, plan_leg)
  print_route("Nearest first:", route, canceled)

  (_, replaced) = route.rearrange([0, 2, 3, 1], :make_new, plan_leg)
  print_route("Planner's order:", route, replaced)

  (_, unused) = route.filter(stop => stop.north < 2, :merge(drive_through), plan_leg)
  print_route("Skip the north:", route, unused)
}

data Comma { comment: Text? = none }
type Arguments = Sequence<Text, Comma>

fn plain_comma(_left: Text, _right: read Text?) -> Comma { Comma {} }

fn print_call(arguments: Arguments) {
  Console.print("draw(")
  for at, argument in arguments.items {
    Console.print(match arguments.joint_after(at) {
      some(Comma { comment: some(comment) }) => "  {argument},  # {comment}"
      some(_) => "  {argument},"
      none => "  {argument}"
    })
  }

  Console.print(")")
}

fn edit_call() {
  var arguments = Arguments.from_parts(
    ["width", "depth", "color"],
    [Comma { comment: "in pixels" }, Comma { comment: "unused" }, Comma {}],
  )

  // A comment is about the argument before its comma, so commas are kept from the left. That
  // wouldn't do for a move by one place, since the two arguments would stay neighbors, and keep the
  // comma between them.
  var dropped = arguments.move(0, 2, :keep_left, plain_comma)
  dropped += arguments.push("height", :keep_left, plain_comma)
  dropped += arguments.remove(0, :keep_left, plain_comma).1
  print_call(arguments)
  for comma in dropped {
    if comma.comment is some(comment) { Console.print("Dropped the comment: {comment}") }
  }
}

fn main() {
  replan_round()
  tidy_round()
  edit_call()
}
