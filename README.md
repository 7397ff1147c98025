# Parking lot drift correction

An HTTP service that derives parking occupancy from imperfect lane counters. See SPEC.md.
