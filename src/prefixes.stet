// Finds a joint by its name, whatever prefix such as `take3:Ben:` either of them has.
import ./skeleton { Joint, Skeleton }

// A name's prefix runs to its last colon, unless the name ends there.
pub fn bare(name: Str) -> Str {
  claim if name.has(':') and name[name.size - 1] != ':' {
    result.size < name.size
      and not result.has(':')
      and name.bytes[name.size - result.size..] == result.bytes
      and name[name.size - result.size - 1] == ':'
  } else {
    result == name
  }

  if name.cut_last(':').1 is some(rest) and not rest.is_empty() { rest } else { name }
}

// `several` has the first two joints that the name could mean.
pub type Found = missing | one(Joint) | several(Joint, Joint)

pub type Finder { pub readonly skeleton: read Skeleton, by_bare_name: Map<Str, Found> }
  claim is_index(@skeleton.names, @by_bare_name)

// What's found among the joints that have this name once their prefixes are left off.
spec fn is_among(names: [Text], bare_name: Str, found: Found) -> Bool {
  match found {
    :missing => every name in names { bare(name) != bare_name }
    :one(joint) => joint < names.size
      and every other, name in names { (bare(name) == bare_name) == (other == joint) }
    :several(a, b) =>
      a < b < names.size and bare(names[a]) == bare_name and bare(names[b]) == bare_name
  }
}

spec fn is_index(names: [Text], by_bare_name: Map<Str, Found>) -> Bool {
  (every name in names { by_bare_name.has(bare(name)) })
    and every bare_name, found in by_bare_name { is_among(names, bare_name, found) }
}

// A joint that has exactly this name comes before any others.
pub spec fn finds(names: [Text], name: Str, found: Found) -> Bool {
  if any listed in names { listed == name } {
    found is :one(joint) and joint < names.size and names[joint] == name
  } else {
    is_among(names, bare(name), found)
  }
}

pub fn Finder.new(skeleton: Skeleton) -> Finder {
  claim result.skeleton.names == skeleton.names

  var by_bare_name = Map<Str, Found>()
  for joint, name in skeleton.names {
    invariant is_index(skeleton.names[..joint], by_bare_name)

    edit found = by_bare_name.get_or_insert(bare(name), :missing)
    match found {
      :missing => found = :one(joint)
      :one(first) => found = :several(first, joint)
      :several(_, _) => {}
    }
  }

  Finder { skeleton, by_bare_name }
}

// Joints that differ only in their prefixes are told apart by their full names.
pub fn Finder.find(self, name: Str) -> Found {
  claim finds(@skeleton.names, name, result)

  if @skeleton.find(name) is some(joint) { return :one(joint) }
  @by_bare_name.get(bare(name)) else :missing
}

spec fn all_have(prefix: Str, names: [Text]) -> Bool {
  every name in names { name.bytes == prefix.bytes + bare(name).bytes }
}

// If all of a list's names have one prefix, a name finds the same joint whatever that prefix is.
pub proof fn any_prefix_serves(a: Finder, a_prefix: Str, b: Finder, b_prefix: Str, name: Str) {
  require all_have(a_prefix, a.skeleton.names) and all_have(b_prefix, b.skeleton.names)
  require a.skeleton.size() == b.skeleton.size()
  require every joint, listed in a.skeleton.names { bare(listed) == bare(b.skeleton.names[joint]) }

  claim a.find(name) == b.find(name)

  prove if a.find(name) is :one(joint) { bare(b.skeleton.names[joint]) == bare(name) }
  prove if b.find(name) is :one(joint) { bare(a.skeleton.names[joint]) == bare(name) }
}
