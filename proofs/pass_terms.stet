// The terms that pass.stet's claims and invariants are written in.
part of pass

spec fn are_in_range(nodes: [Node], links: [Link], waiting: [Entry]) -> Bool {
  (every node in nodes {
    if node.last is some(last) { last < links.size }
  })
    and (every link in links {
      link.from < nodes.size
        and (if link.previous is some(previous) { previous < links.size } else { true })
    })
    and every entry in waiting { entry.node < nodes.size }
}
