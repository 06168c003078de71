// Works out each version's full list of queries.
import ./syntax { InputError, Query, VersionDeclaration, VersionEntry }

// The versions that inherit a query all share it, since a team may have thousands of them.
pub data Version { queries: List<Frozen<Query>> }
pub type Versions = Map<Text, Frozen<Version>>

// A version's queries, by the names that they're declared with.
pub type Queries = Map<Text, Frozen<Query>>

pub spec fn mentions(entries: [VersionEntry], name: Text) -> Bool {
  any entry in entries {
    match entry {
      :query(query) => query.name == name
      :remove(removed, _) => removed == name
    }
  }
}

// The queries are those that the entries declare, and the inherited ones that they don't mention.
pub spec fn are_extended(inherited: Queries, entries: [VersionEntry], queries: Queries) -> Bool {
  (every name: Text {
    mentions(entries, name) or identical(queries.get(name), inherited.get(name))
  })
    and every entry in entries {
      match entry {
        :query(query) => identical(queries.get(query.name), some(query))
        :remove(removed, _) => not queries.has(removed)
      }
    }
}

pub spec fn is_resolved(declared: VersionDeclaration, resolved: Map<Text, Queries>) -> Bool {
  resolved.get(declared.name) is some(queries) and match declared.base {
    some(base) =>
      resolved.get(base) is some(inherited) and are_extended(inherited, declared.entries, queries)
    none => are_extended(Map(), declared.entries, queries)
  }
}

pub spec fn are_versions_of(versions: Versions, declarations: [VersionDeclaration]) -> Bool {
  any resolved: Map<Text, Queries> {
    (every declared in declarations { is_resolved(declared, resolved) })
      and (every name, _ in versions {
        any declared in declarations { declared.name == name }
      })
      and every name, queries in resolved {
        versions.get(name) is some(version) and identical(version.queries, queries.values())
      }
  }
}

pub fn resolve(declarations: [VersionDeclaration]) -> Versions {
  claim if succeeds { are_versions_of(result, declarations) }

  resolved = resolve_queries(index_by_name(declarations))
  var versions: Versions = Map()
  for name, queries in resolved {
    invariant every done, _ in versions { resolved.has(done) }
    invariant every done, its_queries in resolved {
      _rest.has(done)
        or (versions.get(done) is some(version)
          and identical(version.queries, its_queries.values()))
    }

    versions[name] = Frozen.of(Version { queries: queries.values() })
  }

  prove every declared in declarations { is_resolved(declared, resolved) }

  versions
}

fn index_by_name(declarations: [VersionDeclaration]) -> Map<Text, VersionDeclaration> {
  claim if succeeds {
    (every declared in declarations { identical(result.get(declared.name), some(declared)) })
      and every name, found in result { found.name == name and declarations.has(found) }
  }

  var by_name = Map<Text, VersionDeclaration>()
  for declared in declarations {
    if by_name.put(declared.name, declared) is not none {
      fail InputError { at: declared.at, message: "version {declared.name} is declared twice" }
    }
  }

  by_name
}

// A base may be declared after the version that extends it, since files come in any order.
fn resolve_queries(by_name: Map<Text, VersionDeclaration>) -> Map<Text, Queries> {
  proved require every name, declared in by_name { declared.name == name }
  claim if succeeds {
    (every _, declared in by_name { is_resolved(declared, result) })
      and every name, _ in result { by_name.has(name) }
  }

  var resolved = Map<Text, Queries>()
  for first, _ in by_name {
    invariant every name, _ in resolved {
      by_name.get(name) is some(declared) and is_resolved(declared, resolved)
    }

    invariant every name, _ in by_name { _rest.has(name) or resolved.has(name) }

    lineage = unresolved_lineage(first, by_name, resolved)
    spec before = resolved
    for at, name in reverse lineage {
      invariant every done, _ in resolved {
        by_name.get(done) is some(declared) and is_resolved(declared, resolved)
      }

      invariant every done: Text {
        resolved.has(done) == (before.has(done) or lineage[at..].has(done))
      }

      inherited: Queries = if by_name[name].base is some(base) { resolved[base] } else { Map() }
      resolved[name] = with_entries(inherited, by_name[name])
    }
  }

  resolved
}

// Returns the version and its bases, nearest first, up to one that's resolved already.
fn unresolved_lineage(
  first: Text,
  by_name: Map<Text, VersionDeclaration>,
  resolved: Map<Text, Queries>,
) -> List<Text> {
  claim if succeeds {
    (resolved.has(first) or result.has(first)) and every at, name in result {
      not resolved.has(name) and every later in at + 1..result.size { result[later] != name }
    }
  }

  var lineage = Set<Text>(), name = first
  while not resolved.has(name) {
    invariant name == first or lineage.has(first)
    invariant every seen in lineage { not resolved.has(seen) }

    declared = by_name[name]
    if not lineage.add(name) {
      fail InputError { at: declared.at, message: "version {name} extends itself" }
    }

    base = declared.base else break
    if not by_name.has(base) {
      fail InputError { at: declared.at, message: "there's no version {base}" }
    }

    name = base
  }

  lineage.keys()
}

fn with_entries(take inherited: Queries, declared: VersionDeclaration) -> Queries {
  claim if succeeds { are_extended(old inherited, declared.entries, result) }

  var queries = inherited, named = Set<Text>()
  for index, entry in declared.entries {
    invariant are_extended(old inherited, declared.entries[..index], queries)
    invariant every name: Text { named.has(name) == mentions(declared.entries[..index], name) }

    (name, at) = match entry {
      :query(query) => (query.name, query.at)
      :remove(removed, line) => (removed, line)
    }

    if not named.add(name) {
      fail InputError { at, message: "version {declared.name} names the query {name} twice" }
    }

    if entry is :query(query) {
      queries[name] = query
    } else if queries.swap_remove(name) is none {
      fail InputError { at, message: "version {declared.name} inherits no query {name}" }
    }
  }

  queries
}
