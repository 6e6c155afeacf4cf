# These leave nothing uncertain in the dragon's map. README.md goes through them.

# 1. Sides: a joint of one leg and one arm.
bone35 LeftUpLeg
bone55 LeftShoulder

# 2. Lookalikes: a joint of each claw.
bone59 LeftThumb1
bone61 LeftIndex1
bone64 LeftMiddle1
bone71 RightThumb1
bone73 RightIndex1
bone76 RightMiddle1

# 3. Gaps: the joints that should be driven, in the spine, the neck and the short claws.
bone3 Spine
bone5 Spine1
bone7 Neck
bone11 Head
bone60 LeftThumb2
bone72 RightThumb2
