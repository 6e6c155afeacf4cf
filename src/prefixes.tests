test bare {
  "Hips"           => "Hips"
  "Anna:Hips"      => "Hips"
  "take3:Ben:Hips" => "Hips"
  ":Hips"          => "Hips"
  "Zoë::骨"        => "骨"
  "Ben: Hips"      => " Hips"
  "Anna_Hips"      => "Anna_Hips"
  "Hips:"          => "Hips:"
  "Ben:Hips:"      => "Ben:Hips:"
  ":"              => ":"
}

fn found_in(list: Str, name: Str) -> Found { Finder(skeleton.parse(list)).find(name) }

test "a name finds its joint whatever prefix either has" {
  prefix = each("", "Ben:", "take3:Ben:")
  name = each("LeftHand", "Anna:LeftHand", "Ben:LeftHand", "take1:Anna:LeftHand")
  expect found_in("{prefix}Hips\n{prefix}LeftHand {prefix}Hips", name) == :one(1)
}

test "the rest of the name has to match exactly" {
  name = each("lefthand", "Ben:lefthand", "Hand", "Ben_LeftHand", "LeftHand:", "Ben:", "Tip:")
  expect found_in("Ben:LeftHand\nBen:Tip: Ben:LeftHand", name) == :missing
}

test "only their full names find joints that differ in nothing but their prefixes" {
  list = "Ben:Root\nprop:Root Ben:Root\nRoot Ben:Root\nprop:Tip prop:Root"
  expect found_in(list, "Ben:Root") == :one(0)
  expect found_in(list, "prop:Root") == :one(1)
  expect found_in(list, "Root") == :one(2)
  expect found_in(list, "Anna:Root") == :several(0, 1)
  expect found_in(list, "Tip") == :one(3)
  expect found_in("Ben:Root\nprop:Root Ben:Root", "Root") == :several(0, 1)
}
