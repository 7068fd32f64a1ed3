#!/bin/sh
# Checks that a later change to the package can't give its users a way round the ban. Each case adds
# one function to a copy of the package.
set -e

package=$PWD
work=$(mktemp -d)
trap 'rm -rf "$work"' EXIT

copy_package_with() {
  rm -rf "$work/package"
  mkdir "$work/package"
  cp -R "$package"/*.stet "$package/proofs" "$work/package"
  printf '\n%s\n' "$1" >> "$work/package/ports.stet"
}

expect_refusal() {
  cd "$work/package"
  if stet prove remarker.stet Port.honored > "$work/prove.log" 2>&1; then
    echo "the new function was accepted, but should have been refused with: $1"
    exit 1
  fi
  grep -qF "$1" "$work/prove.log" || { cat "$work/prove.log"; exit 1; }
}

# Adds the copy to a new program, and succeeds if some call in it leads to the marked call.
has_wrapper() {
  cd "$(mktemp -d "$work/program.XXXXXX")"
  head -n 1 "$package/package.stet" > package.stet
  stet add "$work/package" edge/remarker > add.log 2>&1 || { cat add.log; exit 1; }
  grep -qF 'may use remarker.TrustTable.honoring_customer_marks' add.log
}

# A port can't be honored without a waiver.
copy_package_with 'pub fn Port.honored(self) -> Port {
  if @trust is :untrusted { Port { ..self, is_honored: true, outputs: all_marks } } else { self }
}'
expect_refusal '@waiver is none'

# Only the marked call can make a waiver.
copy_package_with 'pub fn Port.honored(self) -> Port {
  if @trust is not :untrusted { return self }
  Port { ..self, is_honored: true, outputs: all_marks, waiver: Waiver { port: @name } }
}'
expect_refusal 'claim never uses signs_waiver'

# A ban covers direct calls, so the package mustn't make the marked call under another name. One
# that did would ask for a grant, because the marked call is restricted.
copy_package_with 'pub fn TrustTable.premium(self, names: [Text]) -> TrustTable
    fails UnknownPort | MappedPort uses TrustTable.honoring_customer_marks {
  @honoring_customer_marks(names)
}'
has_wrapper || { echo "a wrapper of the marked call went unnoticed"; cat add.log; exit 1; }

copy_package_with ''
if has_wrapper; then cat add.log; exit 1; fi
