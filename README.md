# landmarks

A Stet package that keeps a fixed number of real items from an endless flow, so that everything seen lies within a known distance of one of them.
