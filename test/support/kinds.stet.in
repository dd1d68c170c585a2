// A value of each kind of type that an item or a joint can have.
data Leg { road: Text, miles: Int }
type Tree = leaf(Text) | branch(List<Tree>)
data Folder { name: Text, folders: List<Folder> }
unique type Parcel { label: Text }
type Name = Text where it.size > 0
type Span { low: Int, high: Int } where low <= high
type Usd = Decimal(2)
data Rule { apply: fn(Int) -> Int }
data Nothing {}
data Version { major: Int, label: Text }

Version is Ordered

fn at_least(low: Int, n: Int) -> Int { max(low, n) }

fn text() -> Text { "a" }
fn float() -> F64 { 1.5 }
fn byte() -> u8 { 1 }
fn list() -> List<Int> { [1] }
fn lists() -> List<List<Text>> { [["a"]] }
fn array() -> [Text; 2] { ["a", "b"] }
fn tuple() -> (Text, F64) { ("a", 1.5) }
fn optional() -> Text? { "a" }
fn map() -> Map<Text, List<Int>> { Map() }
fn deque() -> Deque<Text> { Deque() }
fn frozen() -> Frozen<Text> { Frozen.of(text()) }
fn leg() -> Leg { Leg { road: "A77", miles: 8 } }
fn tree() -> Tree { :branch([:leaf("a")]) }
fn folder() -> Folder { Folder { name: "a", folders: [] } }
fn parcel() -> Parcel { Parcel { label: "a" } }
fn name() -> Name { "a" }
fn span() -> Span { Span { low: 1, high: 2 } }
fn usd() -> Usd { 1.25 }
fn rule() -> Rule { Rule { apply: at_least(1, _) } }
fn nothing() -> Nothing { Nothing {} }
fn version() -> Version { Version { major: 1, label: "a" } }
fn sequence() -> Sequence<Text, Text> { Sequence.new() }
