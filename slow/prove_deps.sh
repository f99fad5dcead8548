#!/bin/sh
# Proves all of the package's claims again, in a program that adds it. That takes a few minutes,
# since it leaves out this machine's cache, which may hold proofs that an importer wouldn't find.
set -eu
. test/support/projects.sh

imports readme <<END
$(readme_block stet 1)
END
passes prove deps --fresh

exit $status
