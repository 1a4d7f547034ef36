// What two operations can't share, and so mustn't use at the same time.
import unicode
import ./operation { Operation, Spindle }

// A tool is known by its `tool_key`, and an axis by its id.
pub type Resource = spindle(Spindle) | tool(key: Text) | axis(id: Int)

// The rule itself, which all the claims about clashes rest on.
pub spec fn conflict_over(resource: Resource, a: Operation, b: Operation) -> Bool {
  opaque
  not a.is_off and not b.is_off and match resource {
    :spindle(spindle) =>
      a.demand(spindle) is some(speed) and b.demand(spindle) is some(wanted) and speed != wanted
    :tool(key) => key != "" and unicode.name_key(a.tool) == key and unicode.name_key(b.tool) == key
    :axis(id) => a.use_of(id) is some(one) and b.use_of(id) is some(other) and match (one, other) {
      (:holds, :holds) => false
      (:feeds, :feeds) => not (feed_rate(a) == feed_rate(b) and feed_rate(a) > 0)
      else => true
    }
  }
}

spec fn feed_rate(operation: Operation) -> Int {
  (operation.feed?.units else 0) * (operation.rpm else 0)
}

// All that the two conflict over, each once.
pub fn disputes(a: Operation, b: Operation) -> List<Resource> {
  claim every resource: Resource { result.has(resource) == conflict_over(resource, a, b) }

  if a.is_off or b.is_off { return [] }
  var found = List<Resource>()
  if a.differs_on(:main, b) { found.push(:spindle(:main)) }
  if a.differs_on(:sub, b) { found.push(:spindle(:sub)) }
  if tool_key(a) is some(key) and tool_key(b) == key { found.push(:tool(key)) }
  for usage in a.uses {
    id = usage.axis
    if a.axis_demand(id) is some(one)
        and b.axis_demand(id) is some(other)
        and (one != other or not one.is_shareable()) {
      found.push(:axis(id))
    }
  }

  found
}

// This leaves out case and outer spaces. It's none for a blank, which matches nothing.
pub fn tool_key(operation: Operation) -> Text? {
  key = unicode.name_key(operation.tool)
  if key == "" { none } else { key }
}

// Speeds are judged over both spindles together, and anything else by itself.
pub fn Resource.is_judged_with(self, other: Resource) -> Bool {
  claim result == if self is :spindle(_) { other is :spindle(_) } else { self == other }

  self == other or (self is :spindle(_) and other is :spindle(_))
}

// The order in which clashes are listed.
pub fn Resource.rank(self) -> Int {
  match self {
    :spindle(:main) => 0
    :spindle(:sub) => 1
    :tool(_) => 2
    :axis(_) => 3
  }
}
