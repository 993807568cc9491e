// The newsroom's people, whom the operator lists in the setting NEWSROOM. It has addresses and
// whole domains, separated by commas.
import email { Email }
import logging
import settings

// Each entry is an address or a domain, in lower case.
pub type Roster = everyone | only(entries: Set<Text>)

// `address` is in lower case. A domain doesn't include its subdomains.
pub fn Roster.lists(self, address: Str) -> Bool {
  :only(entries) = self else return true
  entries.has(address) or (address.cut_last('@').1 is some(domain) and entries.has(domain))
}

// A mistake mustn't stop the server, since she couldn't then check in, and mustn't let anyone in.
pub fn read() -> Roster {
  from_setting() catch e {
    logging.warn("NEWSROOM lists nobody until it's mended: {e}")
    :only(Set())
  }
}

fn from_setting() -> Roster {
  entries = settings.list("NEWSROOM") else return :everyone
  if entries.is_empty() {
    fail settings.invalid("NEWSROOM", "it has no address or domain")
  }

  for entry in entries {
    if Email.read(if entry.has('@') { entry } else { "someone@{entry}" }) is none {
      fail settings.invalid("NEWSROOM", "{entry} isn't an address or a domain")
    }
  }

  :only(Set.of(entries.map(entry => entry.lower_ascii())))
}
