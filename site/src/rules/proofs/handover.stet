// Why taking over the prerequisites of deleted operations keeps every order between the rest, and
// why tracing them past operations that are off finds just those in force.
part of handover

spec fn is_passed_on(before: Job, after: Job, stated: [Link], kept: [Int]) -> Bool {
  (every link: Link { stated.has(link) == is_stated(before, link) })
    and (every id: Int { kept.has(id) == has_operation(after, id) })
    and every program in after.programs {
      every step in program.steps { has_taken_over(step, stated, kept) }
    }
}

spec fn needs_all(after: Job, found: [Int], stated: [Link], kept: [Int], later: Int) -> Bool {
  is_trace(found, stated, kept, later) and every earlier in found {
    if earlier != later and kept.has(earlier) { is_stated(after, Link { earlier, later }) }
  }
}

proof fn orders_are_kept(before: Job, after: Job, stated: [Link], kept: [Int]) {
  require is_passed_on(before, after, stated, kept)
  claim keeps_every_order(before, after)

  prove every link: Link {
    every hops: Int {
      if kept.has(link.earlier)
          and kept.has(link.later)
          and leads_to(before, link.earlier, link.later, hops) {
        leads_to(after, link.earlier, link.later, hops)
      }
    }
  } by {
    order_is_kept(before, after, stated, kept, link, hops, hops)
  }
}

proof fn order_is_kept(
  before: Job,
  after: Job,
  stated: [Link],
  kept: [Int],
  order: Link,
  hops: Int,
  most: Int,
) {
  require is_passed_on(before, after, stated, kept)
  require kept.has(order.earlier) and kept.has(order.later) and hops <= most
  require leads_to(before, order.earlier, order.later, hops)
  claim leads_to(after, order.earlier, order.later, most)
  decreases 2 * max(hops, 0) + 1

  prove any found: List<Int> { needs_all(after, found, stated, kept, order.later) }
  prove every found: List<Int> {
    if needs_all(after, found, stated, kept, order.later) {
      leads_to(after, order.earlier, order.later, most)
    }
  } by {
    walk_back(before, after, stated, kept, order, found, order.later, hops, most)
  }
}

// Follows the old prerequisites from `via`, which is the later operation or one that was deleted.
proof fn walk_back(
  before: Job,
  after: Job,
  stated: [Link],
  kept: [Int],
  order: Link,
  found: [Int],
  via: Int,
  hops: Int,
  most: Int,
) {
  require is_passed_on(before, after, stated, kept)
    and needs_all(after, found, stated, kept, order.later)
  require kept.has(order.earlier) and hops <= most
  require found.has(via) and (via == order.later or not kept.has(via))
  require leads_to(before, order.earlier, via, hops)
  claim leads_to(after, order.earlier, order.later, most)
  decreases 2 * max(hops, 0)

  prove every link in stated {
    if hops > 0 and link.later == via and leads_to(before, order.earlier, link.earlier, hops - 1) {
      leads_to(after, order.earlier, order.later, most)
    }
  } by {
    if kept.has(link.earlier) and link.earlier != order.later {
      order_is_kept(
        before,
        after,
        stated,
        kept,
        Link { ..order, later: link.earlier },
        hops - 1,
        most - 1,
      )
    } else {
      walk_back(before, after, stated, kept, order, found, link.earlier, hops - 1, most)
    }
  }
}

spec fn is_trace_past_off(job: Job, stated: [Link], kept: [Int], found: [Int], later: Int) -> Bool {
  (every link: Link { stated.has(link) == is_stated(job, link) })
    and (every id: Int {
      kept.has(id) == (has_operation(job, id) and not job.is_off(id))
    })
    and kept.has(later)
    and is_trace(found, stated, kept, later)
    and has_no_strays(found, stated, kept, later)
}

proof fn trace_is_in_force(job: Job, stated: [Link], kept: [Int], found: [Int], later: Int) {
  require is_trace_past_off(job, stated, kept, found, later)
  claim every earlier: Int {
    is_in_force(job, Link { earlier, later })
      == (found.has(earlier)
        and not job.is_off(earlier)
        and (earlier != later or is_stated(job, Link { earlier, later })))
  }

  prove every k in 1..found.size { leads_past_off(job, found[k], later, found.size) } by {
    traced_has_path(job, stated, kept, found, later, k, found.size)
  }

  prove every earlier: Int {
    every hops: Int {
      if leads_past_off(job, earlier, later, hops) { found.has(earlier) }
    }
  } by {
    path_is_traced(job, stated, kept, found, earlier, later, hops)
  }
}

proof fn traced_has_path(
  job: Job,
  stated: [Link],
  kept: [Int],
  found: [Int],
  later: Int,
  k: Int,
  hops: Int,
) {
  require is_trace_past_off(job, stated, kept, found, later) and 1 <= k < found.size and k <= hops
  claim leads_past_off(job, found[k], later, hops)
  decreases k

  prove every j in 1..k { leads_past_off(job, found[j], later, hops - 1) } by {
    traced_has_path(job, stated, kept, found, later, j, hops - 1)
  }
}

proof fn path_is_traced(
  job: Job,
  stated: [Link],
  kept: [Int],
  found: [Int],
  earlier: Int,
  later: Int,
  hops: Int,
) {
  require is_trace_past_off(job, stated, kept, found, later)
  require leads_past_off(job, earlier, later, hops)
  claim found.has(earlier)
  decreases max(hops, 0)

  prove every link in stated {
    if hops > 0 and leads_past_off(job, link.later, later, hops - 1) { found.has(link.later) }
  } by {
    path_is_traced(job, stated, kept, found, link.later, later, hops - 1)
  }
}

proof fn path_ends_at_operation(job: Job, earlier: Int, later: Int, hops: Int) {
  require leads_past_off(job, earlier, later, hops)
  claim has_operation(job, later)
  decreases max(hops, 0)

  prove every via: Int {
    if hops > 0 and leads_past_off(job, via, later, hops - 1) { has_operation(job, later) }
  } by {
    path_ends_at_operation(job, via, later, hops - 1)
  }
}
