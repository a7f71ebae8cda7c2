// Which domains are moving, and what that leaves of the exports. The ticks are kept in this
// browser.
import json { Json }
import storage
import ../rules/domains
import ./pasted
import ./renaming
import ./work

const key = "ticks"

data Ticks { unticked: Set<Text> = Set() }
Ticks is Json

live store = storage.slot(key, Ticks {})
live keeper = work.keeper(key, @store)

pub live unticked = @store.value.unticked
pub live all_domains = domains.all(pasted.old_export.rows, pasted.new_export.rows, @unticked)

// These have none of her fixes.
pub live hosts =
  domains.moving_hosts(pasted.old_export.rows, pasted.new_export.rows, @unticked, renaming.list)

pub live obstacle = domains.why_not_compared(@hosts)
pub live is_ready = pasted.are_usable and renaming.list.problems.is_empty() and @obstacle is none

pub fn tick(domain: Str, is_moving: Bool) {
  @store.change(ticks => {
    if is_moving { _ = ticks.unticked.swap_remove(domain) } else { _ = ticks.unticked.add(domain) }
  })
}

pub live has_own_work = not @unticked.is_empty() or @keeper.has_leftovers

pub fn clear() { @keeper.erase(Ticks {}) }
