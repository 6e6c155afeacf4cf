// Draws people, with strands on them, for the other tests.
import ./bodies { doll_arms, doll_legs, hand }
import ./rigs { RunLength }

pub type LimbLength = u8 where 2 <= it <= 6
pub type PelvisLength = u8 where it <= 2
pub type BunchSize = u8 where 1 <= it <= 3
pub data Bunch { at: u8, length: RunLength, copies: BunchSize }
pub type Outfit = List<Bunch> where it.size <= 4

pub data Build {
  has_base: Bool,
  has_hands: Bool,
  pelvis: PelvisLength,
  leg: LimbLength,
  arm: LimbLength,
  neck: RunLength,
}

// The runs for a person whose chest is spine3. Each of the outfit's strands hangs from one of
// `mounts`.
pub fn Build.runs(self, outfit: [Bunch], mounts: Str) -> Text {
  var runs: Text = if @has_base { "root 1, hips 1 root1" } else { "hips 1" }
  runs += ", spine 3 hips1, neck {@neck} spine3, head 1 neck{@neck}"
  if @pelvis > 0 { runs += ", pelvis {@pelvis} hips1" }
  seat: Text = if @pelvis > 0 { "pelvis{@pelvis}" } else { "hips1" }
  for side in ["l", "r"] {
    runs += ", {side}Leg {@leg} {seat}, {side}Arm {@arm} spine3"
    if @has_hands { runs += ", {hand(side, "{side}Arm{@arm}")}" }
  }

  places = mounts.words().list()
  for number, strands in outfit {
    for each_copy in 0..strands.copies {
      runs += ", s{number}{each_copy}_ {strands.length} {places[Int(strands.at) % places.size]}"
    }
  }

  runs
}

pub type Accessory = base | pelvis | tail | sword | eyes | jaw | backpack
pub type NeckLength = u8 where 2 <= it <= 4

// Like `doll` in bodies.tests, but of any height, and with accessories.
pub data Doll { spine: RunLength, neck: NeckLength, accessories: List<Accessory> }

// The runs for a bald doll with no arms, whose neck runs on into the head.
pub fn Doll.armless(self) -> Text {
  has = @accessories[..]
  hips = if has.has(:base) { "root 2, hips 1 root2" } else { "hips 1" }
  var runs = "{hips}, spine {@spine} hips1, chest 1 spine{@spine}, neck {@neck} chest1"
  runs += if has.has(:pelvis) {
    ", pelvis 1 hips1, {doll_legs.replace("hips", "pelvis")}"
  } else {
    ", {doll_legs}"
  }

  if has.has(:tail) { runs += ", tail 8 hips1" }
  if has.has(:eyes) { runs += ", lEye 1 neck{@neck}, rEye 1 neck{@neck}" }
  if has.has(:jaw) { runs += ", jaw 1 neck{@neck}, tongue 2 jaw1, teeth 1 jaw1" }
  if has.has(:backpack) { runs += ", backpack 1 chest1" }
  runs
}

pub fn Doll.runs(self) -> Text {
  "{@armless()}, {doll_arms("chest1")}{if @accessories.has(:sword) { ", sword 1 rArm3" } else { "" }}"
}

pub type StrandLength = u8 where 1 <= it <= 7
pub data Strand { length: StrandLength, at: u8 }
pub type Hair = List<Strand> where it.size <= 8

// Each strand hangs two or more joints beyond the chest.
pub fn Doll.hair(self, strands: [Strand]) -> Text {
  List
    .filled_by(strands.size, number => {
      strand = strands[number]
      ", hair{number}_ {strand.length} neck{@neck - strand.at % (@neck - 1)}"
    })
    .join("")
}

// A length at which a pair counts as limbs in any body.
pub type LongRun = u8 where 3 <= it <= 7
