# converge

A Stet package that tests controllers which repair a world toward a declared goal.
