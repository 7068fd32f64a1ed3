# remarker

A Stet package that rewrites DSCP marks at a network edge, from a table that says how far each port
is trusted.
