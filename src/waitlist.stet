// The processes whose real parent may yet turn up.
import ./record { Id, Pid }

// `children` is by the parent's number, with the youngest first.
pub type Waitlist { children: Map<Pid, Heap<Id>> = Map() }
  claim every _, heap in @children { is_heap(heap.items(), (a, b) => is_younger(a, b)) }

fn is_younger(a: Id, b: Id) -> Bool { a.started > b.started }

pub fn Waitlist.new() -> Waitlist { Waitlist {} }

pub spec fn Waitlist.has(self, ppid: Pid, child: Id) -> Bool {
  @children.get(ppid) is some(heap) and heap.items().has(child)
}

pub fn Waitlist.add(edit self, ppid: Pid, child: Id) {
  claim @has(ppid, child)
  claim every pid: Pid {
    every id: Id {
      if (old self).has(pid, id) { @has(pid, id) }
    }
  }

  @children.get_or_insert(ppid, Heap()).push(child, (a, b) => is_younger(a, b))
}

// Moves to `released` those that could be `holder`'s children. The ones that are older than it stay
// untouched, or each reuse of a number would cost as much as all that have ever waited for it.
pub fn Waitlist.release(edit self, holder: Id, edit released: List<Id>) {
  claim every id in old released { released.has(id) }
  claim every pid: Pid {
    every id: Id {
      if (old self).has(pid, id) {
        if pid == holder.pid and id.started >= holder.started {
          released.has(id)
        } else {
          @has(pid, id)
        }
      }
    }
  }

  claim terminates

  edit heap = @children.get(holder.pid) else return
  spec before = heap.items()
  while heap.peek() is some(youngest) and youngest.started >= holder.started {
    invariant every id in old released { released.has(id) }
    invariant every id in before {
      heap.items().has(id) or id.started >= holder.started and released.has(id)
    }

    decreases heap.size

    released.push(youngest)
    heap.pop((a, b) => is_younger(a, b))
  }

  if heap.is_empty() { @children.swap_remove(holder.pid) }
}
