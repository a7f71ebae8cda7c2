// A row is what one host says about one address.
import json { Json }
import ./addresses

pub table Kind | meaning: Str {
  mailbox      | "keeps mail, and may send copies on"
  alias        | "is another name for an address"
  group        | "hands mail to each member"
  forward      | "sends mail on and keeps none"
  deleted      | "refuses all mail"
}

pub Kind is Json

// The targets are sorted and have no repeats, so that two rows that mean the same are equal.
pub type Row { pub readonly kind: Kind, pub readonly targets: List<Text> }
  claim @kind != :deleted or @targets.is_empty()

pub Row is Json

// A host's rows, by address.
pub type Rows = Map<Text, Row>

pub fn Row.new(kind: Kind, targets: [Text] = []) -> Row {
  claim result.kind == kind
  claim every target: Text {
    result.targets.has(target) == (kind != :deleted and targets.has(target))
  }

  Row { kind, targets: if kind == :deleted { [] } else { Set.of(targets).into_list().sorted() } }
}

// Says what's wrong with a row that no mail host would take. An empty group is allowed, since hosts
// do have them.
pub fn Row.flaw(self, address: Str) -> Text? {
  if addresses.is_catch_all(address) and @kind is :mailbox | :deleted {
    return "A catch-all has to pass mail on to another address."
  }

  if @targets.any(addresses.is_catch_all) { return "Mail can't be sent on to a catch-all." }
  if @targets.is_empty() and @kind is :alias | :forward { return "Say where its mail goes." }
  none
}

// The word for what the address is.
pub fn Row.role(self, address: Str) -> Text {
  if addresses.is_catch_all(address) and @kind == :alias { "catch-all" } else { @kind.name }
}

// The row as it's written in an export, after its address.
pub fn Row.spelled(self, address: Str) -> Text { "{@role(address)} {@targets.join(", ")}".trim() }

// The targets that this row has and the other lacks.
pub fn Row.targets_beyond(self, other: Row) -> List<Text> {
  Set.of(@targets).difference(Set.of(other.targets)).into_list()
}
