// Works out each version's full list of queries.
import ./syntax { InputError, Query, VersionDeclaration }

// Each query's name begins with the version's, as in "v1/sign_up".
pub data Version { queries: List<Query> }
pub type Versions = Map<Text, Frozen<Version>>

// A base may be declared after the version that extends it, since files come in any order.
pub fn resolve(declarations: [VersionDeclaration]) -> Versions {
  var by_name = Map<Text, VersionDeclaration>()
  for declared in declarations {
    if by_name.put(declared.name, declared) is not none {
      fail InputError { at: declared.at, message: "version {declared.name} is declared twice" }
    }
  }

  var resolved = Map<Text, Map<Text, Query>>()
  for declared in declarations {
    for name in reverse unresolved_lineage(declared.name, by_name, resolved) {
      inherited: Map<Text, Query> = if by_name[name].base is some(base) {
        resolved[base]
      } else {
        Map()
      }

      resolved[name] = with_entries(inherited, by_name[name])
    }
  }

  Map.of_pairs(resolved.map((name, queries) => (name, Frozen.of(as_version(name, queries)))))
}

// Returns the version and its bases, nearest first, up to one that's resolved already.
fn unresolved_lineage(
  first: Text,
  by_name: Map<Text, VersionDeclaration>,
  resolved: Map<Text, Map<Text, Query>>,
) -> List<Text> {
  var lineage = Set<Text>(), name = first
  while not resolved.has(name) {
    declared = by_name[name]
    if not lineage.add(name) {
      fail InputError { at: declared.at, message: "version {name} extends itself" }
    }

    base = declared.base else break
    if not by_name.has(base) {
      fail InputError { at: declared.at, message: "there's no version {base}" }
    }

    name = base
  }

  lineage.keys()
}

fn with_entries(
  take inherited: Map<Text, Query>,
  declared: VersionDeclaration,
) -> Map<Text, Query> {
  var queries = inherited, named = Set<Text>()
  for entry in declared.entries {
    (name, at) = match entry {
      :query(query) => (query.name, query.at)
      :remove(removed, line) => (removed, line)
    }

    if not named.add(name) {
      fail InputError { at, message: "version {declared.name} names the query {name} twice" }
    }

    if entry is :query(query) {
      queries[name] = query
    } else if queries.swap_remove(name) is none {
      fail InputError { at, message: "version {declared.name} inherits no query {name}" }
    }
  }

  queries
}

fn as_version(version: Str, queries: Map<Text, Query>) -> Version {
  Version { queries: queries.map((name, query) => Query { ..query, name: "{version}/{name}" }) }
}
