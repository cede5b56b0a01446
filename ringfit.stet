// Chooses how to turn the measured rings of a wind tower.

import ./seams
import ./shape
import ./tower
