#!/bin/sh
# Optimized code takes more stack for each level of a document, so try the deepest ones there too.
exec stet test --optimized tests/depth.tests
