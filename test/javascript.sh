#!/bin/sh
# JavaScript runs out of stack long before the limit on depth, so try README.md's figure there.
exec stet test --js tests/javascript.tests
