// Chooses how to turn the measured rings of a wind tower.

import ./choices
import ./joint
import ./lean
import ./seams
import ./shape
import ./tower
