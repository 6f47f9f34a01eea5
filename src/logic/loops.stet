// Refutes links that go round in a loop, such as x <= y and y < x. The solver in linear/ would
// show the same thing, but at far more cost.
import ./formula { Link, Variable, World, link_holds, value_of }

type WideScale = i128 where it >= 1

// Paths multiply with their length, so a loop of more links than this is left to the solver.
const longest_loop = 4

// What a path of links says about its two ends. It reads as a Link does.
type Path {
  left: Variable,
  right: Variable,
  left_scale: WideScale,
  right_scale: WideScale,
  margin: i128,
}

spec fn path_holds(path: Path, world: [Int]) -> Bool {
  left = path.left_scale * value_of(world, path.left)
  right = path.right_scale * value_of(world, path.right)
  left <= right + path.margin
}

// Whether a world has no negative value, and satisfies every link.
pub spec fn obeys(world: [Int], links: [Link]) -> Bool {
  (every value in world { value >= 0 }) and every link in links { link_holds(link, world) }
}

// If this is true, `link` contradicts the others. False promises nothing.
pub fn closes_impossible_loop(link: Link, others: [Link]) -> Bool {
  claim every world: World {
    if result and obeys(world, others) { not link_holds(link, world) }
  }

  Link { left, right, left_scale, right_scale, margin } = link
  leads_to_contradiction(Path { left, right, left_scale, right_scale, margin }, others, [right])
}

fn leads_to_contradiction(path: Path, links: [Link], visited: [Variable]) -> Bool {
  claim every world: World {
    if result and obeys(world, links) { not path_holds(path, world) }
  }

  if path.right == path.left {
    return path.margin < 0 and path.left_scale >= path.right_scale
  }

  if visited.size >= longest_loop { return false }
  for link in links {
    if link.left != path.right or visited.has(link.right) { continue }

    // A path whose numbers overflow is left to the slow way, which gives the same answer.
    longer = extended(path, link) else continue
    if leads_to_contradiction(longer, links, visited + [link.right]) { return true }
  }

  false
}

fn extended(path: Path, link: Link) -> Path? {
  require link.left == path.right
  claim every world: World {
    if result is some(longer) and path_holds(path, world) and link_holds(link, world) {
      path_holds(longer, world)
    }
  } by {
    scales_multiply(path, link, world)
  }

  carried = try path.margin.checked_mul(link.left_scale)
  added = try path.right_scale.checked_mul(link.margin)
  Path {
    left: path.left,
    right: link.right,
    left_scale: try path.left_scale.checked_mul(link.left_scale),
    right_scale: try path.right_scale.checked_mul(link.right_scale),
    margin: try carried.checked_add(added),
  }
}

proof fn scales_multiply(path: Path, link: Link, world: [Int]) {
  require link.left == path.right, path_holds(path, world), link_holds(link, world)

  spec first = path.left_scale * link.left_scale * value_of(world, path.left)
  spec middle = path.right_scale * link.left_scale * value_of(world, link.left)
  spec last = path.right_scale * link.right_scale * value_of(world, link.right)
  claim first <= middle + path.margin * link.left_scale
  claim middle <= last + path.right_scale * link.margin
}
