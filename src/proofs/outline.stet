// What the reader knows of the provisions that are still open.
part of outline

// Whether `open` has the last provision and all that it's inside of, from the top down.
spec fn is_open(open: [Open], provisions: [Provision]) -> Bool {
  (open.last()?.id else -1) == provisions.size - 1 and leads_down(open, provisions)
}

spec fn leads_down(open: [Open], provisions: [Provision]) -> Bool {
  every depth, each in open {
    each.id < provisions.size
      and provisions[each.id].designation.level == each.level
      and provisions[each.id].designation.parent == open.get(depth - 1)?.id
      and every later in each.id + 1..provisions.size {
        provisions[later].designation.level.is_below(each.level)
      }
  }
}
