// An address is kept as text in lower case, so that two spellings of one address are equal. The
// address `*@example.com` is that domain's catch-all, and stands for every address with no row.
import email { Email }

// Returns the address in its one spelling, or none if the text isn't an address.
pub fn read(text: Str) -> Text? {
  address = try Email.read(text)
  "{address.local_part}@{address.domain}"
}

// Also takes a short address, such as "invoices@", to be at the home domain.
pub fn read_short(text: Str, home: Str) -> Text? {
  typed = text.trim()
  if typed.ends_with("@") { read("{typed}{home}") } else { read(typed) }
}

pub fn domain(address: Str) -> Str { address.cut_last('@').1 else "" }

// The other claims take `domain` on trust, so this says what it is.
pub proof fn domain_follows_the_at(address: Str, name: Str, rest: Str) {
  require address == "{name}@{rest}" and not rest.has('@')
  claim domain(address) == rest
}

pub fn catch_all_for(address: Str) -> Text { "*@{domain(address)}" }

pub fn is_catch_all(address: Str) -> Bool { address.starts_with("*@") }

// The same name at another domain.
pub fn moved_to(address: Str, other: Str) -> Text { "{address.cut_last('@').0}@{other}" }

// Leaves out the customer's main domain, as people do when they say "invoices@".
pub fn short(address: Str, home: Str) -> Str {
  if domain(address) == home { address.trim_suffix(home) } else { address }
}

expect read("Ann.Lee@Example.COM") == "ann.lee@example.com"
expect read("*@example.com") == "*@example.com"
expect read(each("ann", "ann@", "@example.com", "a@b@example.com")) is none
expect short("ann@a.example", "a.example") == "ann@"
expect short("ann@shop.a.example", "a.example") == "ann@shop.a.example"
