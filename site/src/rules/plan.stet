// The engineer's decisions. They're kept apart from the exports, and laid over a copy of them.
import json { Json }
import ./difference { Difference }
import ./finding { Finding }
import ./hosts { Hosts }
import ./rows { Row, Rows }

// Gives an address another row on the new host, or none.
pub data Fix { address: Text, row: Row? }
pub Fix is Json

// A fix that the new export has moved on from: the row that it asked for, and the one that's there.
pub data SetAside { address: Text, asked: Row?, present: Row? }

pub type Plan {
  fixes: Map<Text, Fix>,
  // What the new export had for each fixed address when she tried its fix. Older plans were saved
  // without this, so their fixes match no export.
  tried_on: Map<Text, Row?> = Map(),
  // What she saw when she accepted each address.
  accepted: Map<Text, Difference>,
}

pub Plan is Json

pub fn Plan.new() -> Plan { Plan { fixes: Map(), accepted: Map() } }

// `pasted` is the new export, without any of her fixes.
pub fn Plan.try_fix(edit self, fix: Fix, pasted: Rows) {
  claim @fixes.get(fix.address) == fix
  claim every other: Text { other == fix.address or @has_same_fix(old self, other) }
  claim identical(@accepted, old @accepted)

  @fixes[fix.address] = fix
  @tried_on[fix.address] = pasted.get(fix.address)
}

pub fn Plan.drop_fix(edit self, address: Str) {
  claim not @fixes.has(address)

  // Taking back one fix loses none of her other decisions.
  claim every other: Text { other == address or @has_same_fix(old self, other) }
  claim identical(@accepted, old @accepted)

  @fixes.retain((fixed, _) => fixed != address)
  @tried_on.swap_remove(address)
}

spec fn Plan.has_same_fix(self, other: Plan, address: Str) -> Bool {
  @fixes.get(address) == other.fixes.get(address)
    and @tried_on.get(address) == other.tried_on.get(address)
}

fn Plan.was_tried_on(self, pasted: Rows, address: Str) -> Bool {
  @tried_on.get(address) is some(row) and row == pasted.get(address)
}

// A fix for another domain is left over from another customer's exports, and does nothing.
pub fn Plan.laid_over(self, pasted: Hosts) -> Hosts {
  claim identical(result.before, pasted.before)
  claim identical(result.pairs, pasted.pairs)
  claim every address: Text {
    applies = pasted.after.owns(address) and @was_tried_on(pasted.after.rows, address)
    if @fixes.get(address) is some(fix) and applies {
      result.after.rows.get(address) == fix.row
    } else {
      result.after.rows.get(address) == pasted.after.rows.get(address)
    }
  }

  var hosts = pasted
  for address, fix in @fixes {
    if pasted.after.owns(address) and @was_tried_on(pasted.after.rows, address) {
      hosts.set_row(address, fix.row)
    }
  }

  hosts
}

pub fn Plan.set_aside(self, pasted: Hosts) -> List<SetAside> {
  claim every aside in result {
    @fixes.get(aside.address) is some(fix)
      and aside.asked == fix.row
      and aside.present == pasted.after.rows.get(aside.address)
  }

  claim every address: Text {
    @is_set_aside(pasted, address) == any aside in result { aside.address == address }
  }

  @fixes.keys().filter(address => @is_set_aside(pasted, address)).map(address => SetAside {
    address,
    asked: @fixes[address].row,
    present: pasted.after.rows.get(address),
  })
}

fn Plan.is_set_aside(self, pasted: Hosts, address: Str) -> Bool {
  fix = @fixes.get(address) else return false
  is_done = fix.row == pasted.after.rows.get(address)
  pasted.after.owns(address) and not is_done and not @was_tried_on(pasted.after.rows, address)
}

// No fix for the customer's addresses is dropped in silence. It's set aside exactly if the findings
// lack its row, and then they have the export's own.
pub proof fn a_fix_is_made_or_set_aside(plan: Plan, pasted: Hosts, address: Str) {
  require plan.fixes.has(address) and pasted.after.owns(address)
  claim if plan.laid_over(pasted) returns fixed {
    row = fixed.after.rows.get(address)
    if plan.is_set_aside(pasted, address) {
      row != plan.fixes[address].row and row == pasted.after.rows.get(address)
    } else {
      row == plan.fixes[address].row
    }
  }
}

// Whatever is pasted later, a fix never replaces a row other than the one that she tried it on.
pub proof fn a_fix_keeps_to_its_row(plan: Plan, fix: Fix, seen: Rows, later: Hosts) {
  spec row = later.after.rows.get(fix.address)
  claim if having_tried(plan, fix, seen).laid_over(later) returns fixed {
    is_its_row = row == seen.get(fix.address) and later.after.owns(fix.address)
    fixed.after.rows.get(fix.address) == if is_its_row { fix.row } else { row }
  }
}

fn having_tried(plan: Plan, fix: Fix, pasted: Rows) -> Plan {
  var tried = plan
  tried.try_fix(fix, pasted)
  tried
}

pub fn Plan.accept(edit self, found: Finding) {
  claim @accepts(found) == not (found.is_expected or found.is_already_broken)

  // Nothing else changes, so no fix is lost, altered or set aside.
  claim identical(self, Plan { ..old self, accepted: @accepted })

  // An acceptance is for one exact difference, and lasts for as long as that's the difference.
  claim every other: Finding {
    if other.address != found.address {
      @accepts(other) == (old self).accepts(other)
    } else {
      @accepts(other)
        == (is_same_difference(found, other)
          and not other.is_expected
          and not other.is_already_broken)
    }
  }

  @accepted[found.address] = Difference(found)
}

spec fn is_same_difference(seen: Finding, now: Finding) -> Bool {
  seen.verdict == now.verdict
    and seen.gained == now.gained
    and seen.lost == now.lost
    and seen.new_owners == now.new_owners
    and seen.after.dead_ends == now.after.dead_ends
    and seen.after.looped == now.after.looped
}

pub fn Plan.reopen(edit self, address: Str) {
  claim every found: Finding {
    @accepts(found) == (found.address != address and (old self).accepts(found))
  }

  claim identical(self, Plan { ..old self, accepted: @accepted })

  @accepted.swap_remove(address)
}

// An excused address is neither open nor accepted.
pub fn Plan.accepts(self, found: Finding) -> Bool {
  if found.is_excused() { return false }
  @accepted.get(found.address) is some(seen) and seen == Difference(found)
}

pub fn Plan.leaves_open(self, found: Finding) -> Bool {
  found.needs_decision() and not @accepts(found)
}

// Mail that gains or loses a reader needs a decision, until she has accepted just that. The only
// exception is an expected address, which never does.
pub proof fn changed_readers_need_a_decision(plan: Plan, hosts: Hosts, address: Str) {
  claim if finding.examine(hosts, address) returns found {
    if hosts.expects(address) {
      not plan.leaves_open(found)
    } else {
      hosts.keeps_readers(address) or plan.leaves_open(found) != plan.accepts(found)
    }
  }
}

// So does a bounce or a loop that has a new dead end, or a new address in its loops. One that's
// already broken is neither open nor accepted, whatever she has accepted before.
pub proof fn new_trouble_needs_a_decision(plan: Plan, hosts: Hosts, address: Str) {
  claim if finding.examine(hosts, address) returns found and found.verdict is :bouncing | :looping {
    is_worse = hosts.has_new_dead_end(address)
      or found.has_new_address_in_loops()
      or (hosts.after.loops(address) and not hosts.before.loops(address))
    if is_worse { plan.leaves_open(found) != plan.accepts(found) }
  }

  claim if finding.examine(hosts, address) returns found and found.is_already_broken {
    not plan.leaves_open(found) and not plan.accepts(found)
  }
}
