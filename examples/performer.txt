# A performer. Each line has a joint and its parent.
Hips -
Spine Hips
Spine1 Spine
Spine2 Spine1
Neck Spine2
Head Neck
HeadTop Head
LeftShoulder Spine2
LeftArm LeftShoulder
LeftForeArm LeftArm
LeftHand LeftForeArm
LeftThumb1 LeftHand
LeftThumb2 LeftThumb1
LeftThumb3 LeftThumb2
LeftIndex1 LeftHand
LeftIndex2 LeftIndex1
LeftIndex3 LeftIndex2
LeftMiddle1 LeftHand
LeftMiddle2 LeftMiddle1
LeftMiddle3 LeftMiddle2
LeftRing1 LeftHand
LeftRing2 LeftRing1
LeftRing3 LeftRing2
LeftPinky1 LeftHand
LeftPinky2 LeftPinky1
LeftPinky3 LeftPinky2
RightShoulder Spine2
RightArm RightShoulder
RightForeArm RightArm
RightHand RightForeArm
RightThumb1 RightHand
RightThumb2 RightThumb1
RightThumb3 RightThumb2
RightIndex1 RightHand
RightIndex2 RightIndex1
RightIndex3 RightIndex2
RightMiddle1 RightHand
RightMiddle2 RightMiddle1
RightMiddle3 RightMiddle2
RightRing1 RightHand
RightRing2 RightRing1
RightRing3 RightRing2
RightPinky1 RightHand
RightPinky2 RightPinky1
RightPinky3 RightPinky2
LeftUpLeg Hips
LeftLeg LeftUpLeg
LeftFoot LeftLeg
LeftToe LeftFoot
RightUpLeg Hips
RightLeg RightUpLeg
RightFoot RightLeg
RightToe RightFoot
