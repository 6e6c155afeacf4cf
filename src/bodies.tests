// The bodies that several files of tests share. There are three families, which name their joints
// differently: the person, the doll and the mannequin.
import ./rigs { from_paths, joint_list, rig }
import ./skeleton { Skeleton }

// The runs for five fingers of three joints, whose names begin with `side`.
pub fn hand(side: Str, wrist: Str) -> Text {
  ["Thumb", "Index", "Middle", "Ring", "Pinky"].map(name => "{side}{name} 3 {wrist}").join(", ")
}

// A body with no arms, whose chest is spine3.
pub const trunk = "hips 1, lLeg 4 hips1, rLeg 4 hips1, spine 3 hips1, neck 3 spine3"

pub fn with_hands(body: Str) -> Text {
  "{body}, lArm 4 spine3, {hand("l", "lArm4")}, rArm 4 spine3, {hand("r", "rArm4")}"
}

// The runs for a body with five fingers on each hand. It's also the usual performer.
pub fn person() -> Text { with_hands(trunk) }

pub fn fingerless_person() -> Text { "{trunk}, lArm 4 spine3, rArm 4 spine3" }

// The person with a tail.
pub fn monkey() -> Skeleton { rig("{person()}, tail 7 hips1") }

pub const doll_torso = "hips 1, spine 1 hips1, chest 1 spine1, neck 1 chest1, head 1 neck1"
pub const doll_legs = "lLeg 3 hips1, rLeg 3 hips1"
pub const pigtails_and_bun = "pig 5 head1, tig 5 head1, bun 3 head1"

pub fn doll_arms(chest: Str) -> Text {
  ["l", "r"]
    .map(side => {
      fingers = ["A", "B", "C", "D"].map(name => "{side}{name} 2 {side}Arm3")
      "{side}Arm 3 {chest}, {fingers.join(", ")}"
    })
    .join(", ")
}

// The runs for a small body, whose hands are the least that count as hands.
pub fn doll() -> Text { "{doll_torso}, {doll_legs}, {doll_arms("chest1")}" }

// The runs for the doll's performer, whose arms have no fingers and are as long as the pigtails.
pub fn doll_suit() -> Text { "{doll_torso}, {doll_legs}, lArm 5 chest1, rArm 5 chest1" }

pub const torso_path = "Hips Spine Chest Neck Head"
pub const leg_paths = "Hips LLeg1 LLeg2 LLeg3, Hips RLeg1 RLeg2 RLeg3"
pub const arm_paths = "Chest LArm1 LArm2 LArm3 LArm4, Chest RArm1 RArm2 RArm3 RArm4"

// The paths of a body with no fingers.
pub fn mannequin() -> Text { "- {torso_path}, {leg_paths}, {arm_paths}" }

pub fn mannequin_on_pelvis() -> Text {
  "- {torso_path}, {leg_paths.replace("Hips", "Pelvis")}, {arm_paths}, Hips Pelvis"
}

// The mannequin's performer, which is the same but for its names in lower case.
pub fn suit() -> Skeleton { from_paths(mannequin().lower_ascii()) }

// The mannequin's torso, with these runs on it.
pub fn on_torso(runs: Str) -> Skeleton { rig(runs, joint_list("- {torso_path}")) }

// A * stands for L, and then for R.
pub fn on_both_sides(runs: Str) -> Text { "{runs.replace("*", "L")}, {runs.replace("*", "R")}" }

pub fn symmetrical(runs: Str) -> Skeleton { on_torso(on_both_sides(runs)) }

pub const arm_with_hand = "*Arm 3 Chest, *A 2 *Arm3, *B 2 *Arm3, *C 2 *Arm3, *D 2 *Arm3"
