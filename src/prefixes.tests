import ./comparison { Comparison }
import ./drawings { read_back }
import ./joint_map
import ./pairings { Pairing }
import ./rigs { Growths, grown, prefixed, wished, with_limbs }

test bare {
  "Hips"           => "Hips"
  "Anna:Hips"      => "Hips"
  "take3:Ben:Hips" => "Hips"
  ":Hips"          => "Hips"
  "Zoë::骨"        => "骨"
  "Ben: Hips"      => " Hips"
  "Anna_Hips"      => "Anna_Hips"
  "Hips:"          => "Hips:"
  "Ben:Hips:"      => "Ben:Hips:"
  ":"              => ":"
}

fn found_in(list: Str, name: Str) -> Found { Finder(skeleton.parse(list)).find(name) }

test "a name finds its joint whatever prefix either has" {
  prefix = each("", "Ben:", "take3:Ben:")
  name = each("LeftHand", "Anna:LeftHand", "Ben:LeftHand", "take1:Anna:LeftHand")
  expect found_in("{prefix}Hips\n{prefix}LeftHand {prefix}Hips", name) == :one(1)
}

test "the rest of the name has to match exactly" {
  name = each("lefthand", "Ben:lefthand", "Hand", "Ben_LeftHand", "LeftHand:", "Ben:", "Tip:")
  expect found_in("Ben:LeftHand\nBen:Tip: Ben:LeftHand", name) == :missing
}

test "only their full names find joints that differ in nothing but their prefixes" {
  list = "Ben:Root\nprop:Root Ben:Root\nRoot Ben:Root\nprop:Tip prop:Root"
  expect found_in(list, "Ben:Root") == :one(0)
  expect found_in(list, "prop:Root") == :one(1)
  expect found_in(list, "Root") == :one(2)
  expect found_in(list, "Anna:Root") == :several(0, 1)
  expect found_in(list, "Tip") == :one(3)
  expect found_in("Ben:Root\nprop:Root Ben:Root", "Root") == :several(0, 1)
}

// A slow and obvious model of `bare`.
fn last_part(name: Str) -> Text {
  if name.ends_with(":") { return name }
  var part = ""
  for c in name.chars {
    if c == ':' { part.clear() } else { part.push_char(c) }
  }

  part
}

test "a name finds what a search of the whole list would, in any list of three odd names" {
  odd: List<Text> = ["a", "A", "x:a", "y:a", "y:x:a", ":a", "a:", "x:a:", ":", "x:-", "x:b"]
  for a in odd {
    for b in odd.filter(name => name != a) {
      for c in odd.filter(name => name != a and name != b) {
        tree = skeleton.parse("{a}\n{b} {a}\n{c} {a}")
        for name in odd {
          exact = [0, 1, 2].filter(joint => tree.names[joint] == name)
          alike = [0, 1, 2].filter(joint => last_part(tree.names[joint]) == last_part(name))
          expected: Found = match if exact.is_empty() { alike } else { exact } {
            [] => :missing
            [joint] => :one(joint)
            [first, second, ..] => :several(first, second)
          }

          expect Finder(tree).find(name) == expected
        }
      }
    }
  }
}

table Prefix | text: Str {
  absent     | ""
  anna       | "Anna:"
  ben        | "Ben:"
  nested     | "take 3:Ben:"
  colon      | ":"
}

// Each line has prefixes of its own.
fn written(given: [Pairing?], spellings: [Prefix; 3]) -> Text {
  var text = ""
  for joint, pairing in given {
    driver = match pairing else continue {
      :driven_by(other) => "{spellings[other % 3].text}j{other}"
      :undriven => "-"
    }

    text.add("{spellings[joint % 3].text}j{joint}, {driver}\n")
  }

  text
}

// The map, the table's rows and the notes.
fn words_of(both: Comparison) -> Text {
  made = both.sheet("", "")
  rows = made.rows.map(row => row.cells.join("|")) + made.notes.map(note => note.text)
  "{joint_map.csv(both)}{rows.join("\n")}"
}

test "prefixes change no match, and joints are named as their own lists name them" (
  bodies: [Growths; 2],
  chest: u8,
  wishes: List<(u8, u8?)>,
  lists: [Prefix; 2],
  spellings: [Prefix; 3],
) {
  (character, performer) =
    (with_limbs(grown(bodies[0]), chest), with_limbs(grown(bodies[1]), chest))
  given = wished(character, performer, wishes)
  (ours, theirs) = (prefixed(character, lists[0].text), prefixed(performer, lists[1].text))
  both = Comparison(ours, theirs, pairings.parse(written(given, spellings), ours, theirs))
  expect both.pairings == given

  // These marks aren't prefixes, and show where each list's own should be.
  marked = words_of(Comparison(prefixed(character, "@"), prefixed(performer, "%"), given))
  expect words_of(both) == marked.replace("@", lists[0].text).replace("%", lists[1].text)

  drawn = read_back(both.sheet("", "").svg())
  drawn[0].expect_whole(ours)
  drawn[1].expect_whole(theirs)
}
