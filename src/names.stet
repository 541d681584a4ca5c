// Names, and the patterns that pick out a group of servers.

pub type Name = Text where is_name(it), "must be 1 to 200 letters, digits or any of - _ . :"

// A server's name, or a * after the start that several names share.
pub type Pattern = Text
  where it == "*" or is_name(it.trim_suffix("*")),
    "must be a server's name, or the start of one followed by *"

// The limit on bytes lets one request read all of the targets' groups.
pub type Group = List<Pattern>
  where 1 <= it.size <= 1000 and it.sum(pattern => pattern.size) <= 20_000,
    "must have 1 to 1000 names or patterns, of up to 20000 bytes in all"

pub spec fn is_in_group(server: Str, group: [Pattern]) -> Bool {
  any pattern in group { is_match(server, pattern) }
}

pub spec fn is_match(server: Str, pattern: Str) -> Bool {
  if pattern.strip_suffix("*") is some(prefix) {
    server.starts_with(prefix)
  } else {
    server == pattern
  }
}

fn is_name(text: Str) -> Bool {
  1 <= text.size <= 200 and text.bytes.all(c => c.is_letter() or c.is_digit() or "-_.:".has(c))
}
