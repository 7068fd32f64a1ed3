#!/bin/sh
# Checks that README.md's example runs as it's shown, and prints the output that's shown.
set -e
. test/helpers/user.sh

example=$(readme_block 'test/readme.sh runs this example')
shown_output=$(readme_block 'test/readme.sh expects this output')
project=$(project_with edge/remarker)

start_from "$project"
printf '%s\n' "$example" > src/main.stet
expect_output "$shown_output"
