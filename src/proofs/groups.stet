// Terms and a lemma for the index of patterns.
part of groups

spec fn lists(group: [Pattern], pattern: Text) -> Bool {
  any each in group { each == pattern }
}

spec fn Index.has(self, pattern: Text, at: Int) -> Bool {
  opaque
  @by_pattern.get(pattern) is some(found) and found.has(at)
}

proof fn only_pattern_of_size(server: Str, size: Int, starred: Text) {
  require starred == server.first_bytes(size) + "*"
  claim is_match(server, starred)
  claim every pattern: Text {
    if pattern.strip_suffix("*") is some(prefix)
        and server.starts_with(prefix)
        and prefix.size == size {
      pattern == starred
    }
  } by {
    if pattern.strip_suffix("*") is some(prefix) { utf8_match(server.bytes, prefix.bytes, 0) }
  }
}
