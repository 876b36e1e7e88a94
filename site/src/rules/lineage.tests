// Each version but the first is made from an earlier one. A page goes on with its run only if it
// made that one, and has done nothing since.
test "a version follows just those that it was made from" (sources: List<(u8, Bool)>) {
  var versions: List<Lineage> = [Lineage {}], ancestors: List<List<Int>> = [[]], run = 0
  for (source, is_same_page) in sources {
    last = versions.size - 1
    from = if is_same_page { last } else { Int(source) % versions.size }
    if not is_same_page { run += 1 }
    versions.push(versions[from].after_change("{run}"))
    ancestors.push(ancestors[from] + [last + 1])
  }

  last = versions.size - 1
  for later, version in versions {
    both = version.joined(versions[last])
    for earlier, other in versions {
      expect version.follows(other) == ancestors[later].has(earlier)
      expect both.follows(other) == (ancestors[later] + ancestors[last]).has(earlier)
    }
  }
}
