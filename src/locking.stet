// Locks a salvo's routers. Each `same_as` is looked up here too, since the source that it finds may
// be on a router that the salvo doesn't name.
import server/db { Tx }
import ./access
import ./origins { Origins }
import ./wiring { SentTake }

// The routers that this transaction has locked for a salvo, and what each `same_as` in it shows.
pub data Locked { router_ids: List<Int>, shown: Origins }

// Locks the routers that the takes name, and those of the sources that they find.
pub fn lock_for_salvo(edit tx: Tx, sent: [SentTake]) -> Locked {
  claim if succeeds {
    last access.lock_routers(_, ids) returned _ and ids == result.router_ids
  }

  // Every `same_as` is looked up under those locks, and the answer is passed on as it came.
  claim if succeeds and (any asked in sent { asked.same_as is not none }) {
    last lock_and_look(_, locked, ids) returned found
      and locked == result.router_ids
      and identical(found, result.shown)
      and every asked in sent {
        if asked.same_as is some(id) { ids.has(id) }
      }
  }

  var router_ids = access.routers_of(edit tx, wiring.port_ids(sent)).sorted()
  same_as_ids = wiring.same_as_ids(sent)
  if same_as_ids.is_empty() {
    access.lock_routers(edit tx, router_ids)
    return Locked { router_ids, shown: Map() }
  }

  // Where the pictures come from is only a guess until the locks are held, since another copy of
  // the server may switch one. Each try has more routers than the last, so this ends.
  var needed = origins.routers(edit tx, same_as_ids)
  loop {
    router_ids = Set.of(router_ids + needed).keys().sorted()
    shown = lock_and_look(edit tx, router_ids, same_as_ids) catch WrongGuess(it) {
      needed = it.needed
      continue
    }

    return Locked { router_ids, shown }
  }
}

// The pictures come from these routers, and not all of them were locked.
data WrongGuess { needed: List<Int> }

fn lock_and_look(edit tx: Tx, router_ids: [Int], same_as_ids: [Int]) -> Origins {
  claim before origins.load {
    last access.lock_routers(_, ids) returned _ and ids == router_ids
  }

  claim if succeeds {
    last origins.load(_, ids) returned loaded and ids == same_as_ids and identical(loaded, result)
  }

  // The router of each source that was found is one of those.
  claim if succeeds {
    last access.routers_of(_, port_ids) returned found
      and (every _, source_id in result { port_ids.has(source_id) })
      and every id in found { router_ids.has(id) }
  }

  access.lock_routers(edit tx, router_ids)
  shown = origins.load(edit tx, same_as_ids)
  needed = access.routers_of(edit tx, shown.values())
  if not needed.all(id => router_ids.has(id)) { fail WrongGuess { needed } }
  shown
}
