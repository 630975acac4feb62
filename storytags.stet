// Works out what a story's freely typed tags imply.

import ./vocabulary
