// Rewrites the DSCP marks of packets at a network edge, according to how far each port is trusted.

pub module

must be proved
must not panic
must terminate

import error

part marks, translations, port_names, ports, validation, trust_tables, honoring, summaries
part refusals, checksums, packet_rules, packets, frame_rules, frames
part runs, type_sets, listing_rules, listing
