// Several groups of servers, which may overlap. A question reads each server once, and looks up
// here which groups it counts toward. That doesn't go through the groups that it isn't in.
part proofs/groups

import ./names { Group, Pattern, is_in_group, is_match }

pub type Groups { pub readonly all: List<Group>, index: Index }
  claim every pattern: Text, at: Int {
    @index.has(pattern, at) == (0 <= at < @all.size and lists(@all[at], pattern))
  }

pub fn Groups.new(take all: List<Group>) -> Groups {
  claim result.all == old all

  var index = Index {}
  for at, group in all {
    for done, pattern in group {
      invariant every other: Text, n: Int {
        index.has(other, n)
          == ((0 <= n < at and lists(all[n], other)) or (n == at and lists(group[..done], other)))
      }

      index.add(pattern, at)
    }
  }

  Groups { all, index }
}

// Returns the patterns that any group has, once each.
pub fn Groups.patterns(self) -> List<Pattern> {
  claim every group in @all {
    every server: Text {
      if is_in_group(server, group) { is_in_group(server, result) }
    }
  }

  @index.by_pattern.keys()
}

// The same, for the groups at some positions.
pub fn Groups.patterns_of(self, is_chosen: fn(Int) -> Bool) -> List<Pattern> {
  @index.by_pattern.filter_map((pattern, found) => if found.any(is_chosen) {
    pattern
  } else {
    none
  })
}

// Whether these are the positions of just the groups that the server is in, once each.
pub spec fn Groups.are_positions_of(self, positions: [Int], server: Str) -> Bool {
  opaque
  positions.all_distinct(at => at) and every at: Int {
    positions.has(at) == (0 <= at < @all.size and is_in_group(server, @all[at]))
  }
}

pub fn Groups.having(self, server: Str) -> List<Int> {
  claim @are_positions_of(result, server)

  var positions = Set<Int>()
  patterns = @index.patterns_matching(server)
  for done, pattern in patterns {
    invariant every at: Int {
      positions.has(at) == any each in patterns[..done] { @index.has(each, at) }
    }

    if @index.by_pattern.get(pattern) is some(found) { positions.extend(found) }
  }

  prove every at: Int {
    positions.has(at) == (0 <= at < @all.size and is_in_group(server, @all[at]))
  }

  positions.keys()
}

// One server's groups. A scan visits a server's rows together, so they're looked up once for all.
pub type Member {
  pub readonly groups: read Groups,
  pub readonly server: Text,
  pub readonly positions: List<Int>,
}
  claim @groups.are_positions_of(@positions, @server)

pub fn Member.new(groups: Groups) -> Member {
  from groups
  claim identical(result.groups, groups)

  Member { groups, server: "", positions: groups.having("") }
}

pub fn Member.turn_to(edit self, server: Str) {
  claim @server == server and identical(@groups, old @groups)

  if @server == server { return }
  @positions = @groups.having(server)
  @server = server
}

// The positions of the groups that have each pattern, and the sizes of what comes before a *.
type Index { by_pattern: Map<Pattern, List<Int>> = Map(), prefix_sizes: Set<Int> = Set() }
  claim every pattern, _ in @by_pattern {
    if pattern.strip_suffix("*") is some(prefix) { @prefix_sizes.has(prefix.size) }
  }

fn Index.add(edit self, pattern: Pattern, at: Int) {
  claim every other: Text, n: Int {
    @has(other, n) == ((old self).has(other, n) or (other == pattern and n == at))
  }

  @by_pattern.get_or_insert(pattern, []).push(at)
  if pattern.strip_suffix("*") is some(prefix) { @prefix_sizes.add(prefix.size) }
}

// Returns patterns that match the server, including all of those in the index.
fn Index.patterns_matching(self, server: Str) -> List<Text> {
  claim every pattern in result { is_match(server, pattern) }
  claim every pattern: Text, at: Int {
    if @has(pattern, at) and is_match(server, pattern) { result.has(pattern) }
  }

  var patterns: List<Text> = [server]
  sizes = @prefix_sizes.keys()
  for done, size in sizes {
    invariant patterns.has(server) and every pattern: Text {
      if pattern.strip_suffix("*") is some(prefix)
          and server.starts_with(prefix)
          and sizes[..done].has(prefix.size) {
        patterns.has(pattern)
      }
    }

    starred = server.first_bytes(size) + "*"
    proof only_pattern_of_size(server, size, starred)
    patterns.push(starred)
  }

  patterns
}
