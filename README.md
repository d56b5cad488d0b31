# Comic Scroll Prefetcher

A library for a C++ comic reader, which decides which image strips to fetch, decode, sharpen or release.
