#!/bin/sh
# Adds the package to an operator's program, and checks that the marked call can be banned there.
set -e

package=$PWD
work=$(mktemp -d)
trap 'rm -rf "$work"' EXIT
cd "$work"
mkdir src
head -n 1 "$package/package.stet" > package.stet
stet add "$package" edge/remarker > add.log
cp package.stet without_limits

set_limit() {
  { cat without_limits; printf '\nlimits\n  %s\n' "$1"; } > package.stet
}

# Writes a program that runs the given line, and prints what becomes of a customer's voice packet.
write_program() {
  cat > src/main.stet <<END
import edge/remarker { PortSetting, TrustTable }

fn main() {
  var table = TrustTable.new([PortSetting { name: "studio", trust: :untrusted }])
  $1
  Console.print("{table.rewrite("studio", 0xbb).hex(2)}")
}
END
}

expect_output() {
  stet build src/main.stet -o program > build.log 2>&1 || { cat build.log; exit 1; }
  output=$(./program)
  [ "$output" = "$1" ] || { echo "expected $1, but got $output"; exit 1; }
}

expect_refusal() {
  if stet build src/main.stet -o program > build.log 2>&1; then
    echo "the program built, but should have been refused with: $1"
    exit 1
  fi
  grep -qF "$1" build.log || { cat build.log; exit 1; }
}

marked_call=edge/remarker.TrustTable.honoring_customer_marks

write_program 'table = table.honoring_customer_marks(["studio"])'
set_limit "only src/main may use $marked_call"
expect_output bb
set_limit "nobody may use other opt-outs"
expect_refusal 'nobody may use other opt-outs` refuses'
set_limit "nobody may use $marked_call"
expect_refusal "$marked_call, which nobody may use"

# Under the ban, the rest of the package still works, and a port can't be honored by hand.
write_program ''
expect_output 03
write_program 'table.ports["studio"].is_honored = true'
expect_refusal 'private'

# Operators copy their ban from README.md, so this takes the one that it gives for every copy.
every_copy_ban=$(sed -n '/every copy/,$ s/^      \(nobody may use .*\)/\1/p' "$package/README.md")
[ -n "$every_copy_ban" ] || { echo "README.md shows no ban for every copy"; exit 1; }

cp without_limits package.stet
stet add "$package" other/remarker > add.log
cp package.stet without_limits

# Writes a program that has a table from each of two copies, and runs the given line.
write_two_copies() {
  cat > src/main.stet <<END
import edge/remarker as edge
import other/remarker as other

fn main() {
  var first = edge.TrustTable.new([edge.PortSetting { name: "home", trust: :untrusted }])
  var second = other.TrustTable.new([other.PortSetting { name: "home", trust: :untrusted }])
  $1
  Console.print("{first.rewrite("home", 0xbb).hex(2)} {second.rewrite("home", 0xbb).hex(2)}")
}
END
}

set_limit "$every_copy_ban"
write_two_copies 'first = first.honoring_customer_marks(["home"])'
expect_refusal 'refuses edge/remarker/remarker.TrustTable.honoring_customer_marks'
write_two_copies 'second = second.honoring_customer_marks(["home"])'
expect_refusal 'refuses other/remarker/remarker.TrustTable.honoring_customer_marks'
write_two_copies ''
expect_output '03 03'

# Allowing one copy's call leaves the other's banned.
echo "  only src/main may use $marked_call" >> package.stet
write_two_copies 'first = first.honoring_customer_marks(["home"])'
expect_output 'bb 03'
write_two_copies 'second = second.honoring_customer_marks(["home"])'
expect_refusal 'refuses other/remarker/remarker.TrustTable.honoring_customer_marks'

# The ban also covers a copy that another package calls, even one that's been granted the call.
mkdir reseller
cd reseller
head -n 1 "$package/package.stet" > package.stet
stet add "$package" other/remarker > add.log
cat > reseller.stet <<'END'
pub module

import other/remarker { PortSetting, TrustTable }

pub fn voice_byte() -> u8 uses TrustTable.honoring_customer_marks {
  home = PortSetting { name: "home", trust: :untrusted }
  TrustTable.new([home]).honoring_customer_marks(["home"]).rewrite("home", 0xbb) catch _ { 0 }
}
END
cd ..
cp without_limits package.stet
stet add ./reseller acme/reseller > add.log
awk '{ print } /^package acme\/reseller/ {
  print "  may use remarker.TrustTable.honoring_customer_marks"
}' package.stet > without_limits
cat > src/main.stet <<'END'
import acme/reseller

fn main() { Console.print("{reseller.voice_byte().hex(2)}") }
END
set_limit "nobody may use $marked_call"
expect_output bb
set_limit "$every_copy_ban"
expect_refusal 'refuses other/remarker/remarker.TrustTable.honoring_customer_marks'

# As README.md warns, it refuses other opt-outs too, unless a line names them.
cat > src/main.stet <<'END'
import system

fn main() { Console.print("{system.any_path("ports.csv")}") }
END
expect_refusal 'refuses std/system.any_path'
echo '  only src/main may use system.any_path' >> package.stet
expect_output ports.csv
