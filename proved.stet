// Importing both of these has the claim at the top of homefs.stet checked for the whole package.

import ./homefs
import ./simulator
