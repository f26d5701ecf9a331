// Finds loops in a graph, where `edges[node]` lists the nodes that `node` leads to.

pub spec fn leads_to(edges: [List<Size>], from: Int, to: Size) -> Bool {
  0 <= from < edges.size and edges[from].has(to)
}

// Whether `path` begins at `start`, and follows an edge at each step.
pub spec fn is_path(edges: [List<Size>], start: Size, path: [Size]) -> Bool {
  path.size > 0
    and path[0] == start
    and every i in 1..path.size { leads_to(edges, path[i - 1], path[i]) }
}

pub spec fn is_loop(edges: [List<Size>], start: Size, path: [Size]) -> Bool {
  is_path(edges, start, path) and leads_to(edges, path[path.size - 1], start)
}

// Returns a way from `start` back to itself, which leaves off the final `start`.
pub fn find_loop(edges: [List<Size>], start: Size) -> List<Size>? {
  claim if result is some(path) { is_loop(edges, start, path) }
  claim if result is none {
    every path: List<Size> { not is_loop(edges, start, path) }
  }

  // The search is breadth first, and `paths[i]` is how it came to `reached[i]`.
  var reached: List<Size> = [start], paths: List<List<Size>> = [[start]], done: Size = 0
  while done < reached.size {
    invariant done <= reached.size and reached.has(start)
    invariant are_paths_to(edges, start, paths, reached)
    invariant every i in 0..done { stays_within(edges, reached[i], reached, start) }

    node = reached[done]
    if edges[node].has(start) { return paths[done] }
    spec before = reached
    for at, next in edges[node] {
      invariant reached.size >= before.size
        and every i in 0..before.size { reached[i] == before[i] }
      invariant every other in before { reached.has(other) }
      invariant are_paths_to(edges, start, paths, reached)
      invariant every i in 0..at { reached.has(edges[node][i]) }

      if reached.has(next) { continue }
      reached.push(next)
      paths.push(paths[done] + [next])
    }

    done += 1
  }

  prove every path: List<Size> { not is_loop(edges, start, path) } by {
    never_leaves(edges, start, reached, path)
  }

  none
}

spec fn are_paths_to(edges: [List<Size>], start: Size, paths: [List<Size>], ends: [Size]) -> Bool {
  paths.size == ends.size and every i in 0..ends.size {
    is_path(edges, start, paths[i]) and paths[i][paths[i].size - 1] == ends[i]
  }
}

// Whether `node` leads only to nodes that were reached, and not to the start.
spec fn stays_within(edges: [List<Size>], node: Size, reached: [Size], start: Size) -> Bool {
  node < edges.size and every next in edges[node] { reached.has(next) and next != start }
}

// Once the search has nowhere new to go, no path can get out of what it reached.
proof fn never_leaves(edges: [List<Size>], start: Size, reached: [Size], path: [Size]) {
  require reached.has(start)
  require every node in reached { stays_within(edges, node, reached, start) }
  claim if is_path(edges, start, path) { reached.has(path[path.size - 1]) }

  if path.size > 1 { never_leaves(edges, start, reached, path[..path.size - 1]) }
}

expect find_loop([[0]], 0) == some([0])
expect find_loop([[1], [3, 2], [0], []], 0) == some([0, 1, 2])

// Two ways to the same node aren't a loop, and nor is a way into someone else's loop.
expect find_loop([[1, 2], [3], [3], []], 0) is none
expect find_loop([[1], [2], [1]], 0) is none
