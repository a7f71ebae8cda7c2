// Compares every address that either host lists.
import ./addresses
import ./finding { Finding, Verdict }
import ./host { Hops, Host, count_hops }
import ./hosts { Hosts }
import ./route

part report_proofs

pub type Report {
  pub readonly findings: Map<Text, Finding>,
  // Each person who would start receiving mail, and the addresses that it's sent to.
  pub readonly new_readers: Map<Text, List<Text>>,
  // Renamed mailboxes' new addresses. Their mail is called out together, and isn't in
  // `new_readers`.
  pub readonly expected: Set<Text>,
}

pub fn Report.new(hosts: Hosts) -> Report {
  // Every address has one finding, and there are no others.
  claim every address: Text {
    result.findings.has(address)
      == (hosts.before.rows.has(address) or hosts.after.rows.has(address))
  }

  claim every address, found in result.findings {
    identical(found, finding.examine(hosts, address))
  }

  claim result.follows(hosts.after)
  claim every address: Text { result.expected.has(address) == hosts.expects(address) }

  // For the addresses that are listed, the new readers are exactly right.
  claim every address: Text {
    every reader: Text {
      calls_out(result.new_readers, reader, address)
        == (hosts.lists(address)
          and not result.expected.has(address)
          and hosts.starts_delivering(address, reader))
    }
  }

  // Nobody gets new mail in secret, whatever address it's sent to, even a misspelled one.
  claim every address: Text {
    every reader: Text {
      if hosts.starts_delivering(address, reader) {
        result.new_readers.has(reader) or result.expected.has(address)
      }
    }
  }

  var findings = Map<Text, Finding>(), new_readers = Map<Text, List<Text>>(), expected = Set<Text>()
  listed = Set.of(hosts.before.rows.keys() + hosts.after.rows.keys())
  for address in listed {
    invariant every done: Text {
      findings.has(done) == (listed.has(done) and not _rest.has(done))
    }

    invariant every done: Text {
      every reader: Text {
        calls_out(new_readers, reader, done)
          == (findings.has(done)
            and not expected.has(done)
            and hosts.starts_delivering(done, reader))
      }
    }

    invariant every done: Text {
      expected.has(done) == (findings.has(done) and hosts.expects(done))
    }

    invariant every done, earlier in findings {
      route.has_real_hops(hosts.after, done, earlier.after.visited)
    }

    found = finding.examine(hosts, address)
    if found.is_expected {
      expected.add(address)
    } else {
      call_out(edit new_readers, found.gained, address)
    }

    findings[address] = found
  }

  prove every address: Text {
    every reader: Text {
      if hosts.starts_delivering(address, reader) {
        new_readers.has(reader) or expected.has(address)
      }
    }
  } by {
    catch_all_stands_for(hosts, address, reader)
    prove expected.has(address)
      or calls_out(new_readers, reader, address)
      or calls_out(new_readers, reader, "*@{addresses.domain(address)}")
  }

  Report { findings, new_readers, expected }
}

// The hops that the findings record for the new host are this host's.
pub spec fn Report.follows(self, host: Host) -> Bool {
  every address, found in @findings { route.has_real_hops(host, address, found.after.visited) }
}

spec fn calls_out(new_readers: Map<Text, List<Text>>, reader: Str, address: Str) -> Bool {
  new_readers.get(reader) is some(gained) and gained.has(address)
}

fn call_out(edit new_readers: Map<Text, List<Text>>, readers: Set<Text>, address: Str) {
  claim every other: Text {
    every reader: Text {
      calls_out(new_readers, reader, other)
        == (calls_out(old new_readers, reader, other) or (other == address and readers.has(reader)))
    }
  }

  for reader in readers {
    invariant every other: Text {
      every person: Text {
        is_done = other == address and readers.has(person) and not _rest.has(person)
        calls_out(new_readers, person, other)
          == (calls_out(old new_readers, person, other) or is_done)
      }
    }

    new_readers.get_or_insert(reader, []).push(address)
  }
}

pub fn Report.count(self, verdict: Verdict) -> Int {
  claim result == @findings.values().count(found => found.verdict == verdict)

  @findings.count((_, found) => found.verdict == verdict)
}

pub proof fn every_address_is_counted_once(report: Report) {
  claim report.findings.size
    == report.count(:unchanged)
      + report.count(:rerouted)
      + report.count(:bouncing)
      + report.count(:looping)
      + report.count(:new)
}
