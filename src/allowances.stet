// How much a member may add in a day.
