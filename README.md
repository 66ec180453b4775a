# frost

A Stet package that grows feathery clusters from wandering particles.
