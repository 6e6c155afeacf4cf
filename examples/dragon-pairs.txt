# Each line has a joint of the character's, and the performer's joint that should drive it.
# The performer's arms flap the wings, in place of moving the forelegs.
bone79 LeftArm

# Pairing one leg settles the other.
bone35 LeftUpLeg

# A dash leaves a part undriven.
bone55 -
bone67 -
