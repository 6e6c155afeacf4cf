# Skeletons

Finds the spine and limbs in a bare list of joints. SPEC.md says what it is for.
