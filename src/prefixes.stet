// Finds a joint by its name, whatever prefix such as `take3:Ben:` either of them has.
import ./skeleton { Joint, Skeleton }

// A name's prefix runs to its last colon, unless the name ends there.
pub fn bare(name: Str) -> Str {
  if name.cut_last(':').1 is some(rest) and not rest.is_empty() { rest } else { name }
}

// `several` has the first two joints that the name could mean.
pub type Found = missing | one(Joint) | several(Joint, Joint)

pub type Finder { pub readonly skeleton: read Skeleton, by_bare_name: Map<Str, Found> }

pub fn Finder.new(skeleton: Skeleton) -> Finder {
  var by_bare_name = Map<Str, Found>()
  for joint, name in skeleton.names {
    edit found = by_bare_name.get_or_insert(bare(name), :missing)
    match found {
      :missing => found = :one(joint)
      :one(first) => found = :several(first, joint)
      :several(_, _) => {}
    }
  }

  Finder { skeleton, by_bare_name }
}

// Joints that differ only in their prefixes are told apart by their full names.
pub fn Finder.find(self, name: Str) -> Found {
  if @skeleton.find(name) is some(joint) { return :one(joint) }
  @by_bare_name.get(bare(name)) else :missing
}
