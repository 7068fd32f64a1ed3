#!/bin/sh
# Checks that an operator can ban the marked call. Each trial has a new program in a folder of its
# own, so it can be read, moved or removed by itself.
set -e
. test/helpers/user.sh

# Operators copy their ban from README.md, so these are the very lines that it shows.
one_copy_ban=$(readme_block 'test/ban.sh tries this ban on one copy')
every_copy_ban=$(readme_block 'test/ban.sh tries this ban on every copy')

# The trials start from these, and never change them.
one_copy=$(project_with edge/remarker)
two_copies=$(project_with edge/remarker other/remarker)
second_copy_alone=$(project_with other/remarker)

marked_call=TrustTable.honoring_customer_marks
allow_edge_copy="  only src/main may use edge/remarker.$marked_call"

# Each of the next four functions starts a trial, and its first argument is the program's limits.

# The program runs the given line, and prints what becomes of a customer's voice packet.
with_one_copy() {
  start_from "$one_copy"
  printf '\n%s\n' "$1" >> package.stet
  cat > src/main.stet <<END
import edge/remarker { PortSetting, TrustTable }

fn main() {
  var table = TrustTable.new([PortSetting { name: "studio", trust: :untrusted }])
  $2
  Console.print("{table.rewrite("studio", 0xbb).hex(2)}")
}
END
}

# The same, with a table from each of two copies.
with_two_copies() {
  start_from "$two_copies"
  printf '\n%s\n' "$1" >> package.stet
  cat > src/main.stet <<END
import edge/remarker as edge
import other/remarker as other

fn main() {
  var first = edge.TrustTable.new([edge.PortSetting { name: "home", trust: :untrusted }])
  var second = other.TrustTable.new([other.PortSetting { name: "home", trust: :untrusted }])
  $2
  Console.print("{first.rewrite("home", 0xbb).hex(2)} {second.rewrite("home", 0xbb).hex(2)}")
}
END
}

# The program calls a package that honors a port through the second copy, and has been granted that.
with_reseller() {
  start_from "$two_copies"
  cp -R "$second_copy_alone" reseller
  cat > reseller/reseller.stet <<'END'
pub module

import other/remarker { PortSetting, TrustTable }

pub fn voice_byte() -> u8 uses TrustTable.honoring_customer_marks {
  home = PortSetting { name: "home", trust: :untrusted }
  TrustTable.new([home]).honoring_customer_marks(["home"]).rewrite("home", 0xbb) catch _ { 0 }
}
END
  stet add ./reseller acme/reseller > add.log 2>&1 || { cat add.log; exit 1; }
  with_grant=$(awk -v grant="  may use remarker.$marked_call" \
    '{ print } /^package acme\/reseller/ { print grant }' package.stet)
  printf '%s\n\n%s\n' "$with_grant" "$1" > package.stet
  cat > src/main.stet <<'END'
import acme/reseller

fn main() { Console.print("{reseller.voice_byte().hex(2)}") }
END
}

# The program uses an opt-out that isn't the package's.
with_another_opt_out() {
  start_from "$one_copy"
  printf '\n%s\n' "$1" >> package.stet
  cat > src/main.stet <<'END'
import system

fn main() { Console.print("{system.any_path("ports.csv")}") }
END
}

# The call can be allowed in one module, and either ban refuses it.
honor='table = table.honoring_customer_marks(["studio"])'
with_one_copy "limits
$allow_edge_copy" "$honor"
expect_output bb
with_one_copy "$every_copy_ban" "$honor"
expect_refusal 'nobody may use other opt-outs` refuses'
with_one_copy "$one_copy_ban" "$honor"
expect_refusal "edge/remarker.$marked_call, which nobody may use"

# Under the ban, the rest of the package still works, and a port can't be honored by hand.
with_one_copy "$one_copy_ban" ''
expect_output 03
with_one_copy "$one_copy_ban" 'table.ports["studio"].is_honored = true'
expect_refusal 'private'

# The ban on every copy refuses the call through either one, and leaves the rest of both working.
honor_first='first = first.honoring_customer_marks(["home"])'
honor_second='second = second.honoring_customer_marks(["home"])'
with_two_copies "$every_copy_ban" "$honor_first"
expect_refusal "refuses edge/remarker/remarker.$marked_call"
with_two_copies "$every_copy_ban" "$honor_second"
expect_refusal "refuses other/remarker/remarker.$marked_call"
with_two_copies "$every_copy_ban" ''
expect_output '03 03'

# Allowing one copy's call leaves the other's banned.
ban_but_edge_copy="$every_copy_ban
$allow_edge_copy"
with_two_copies "$ban_but_edge_copy" "$honor_first"
expect_output 'bb 03'
with_two_copies "$ban_but_edge_copy" "$honor_second"
expect_refusal "refuses other/remarker/remarker.$marked_call"

# Only the ban on every copy covers a second copy that another package calls.
with_reseller "$one_copy_ban"
expect_output bb
with_reseller "$every_copy_ban"
expect_refusal "refuses other/remarker/remarker.$marked_call"

# As README.md warns, that ban refuses other opt-outs too, unless a line names them.
with_another_opt_out "$every_copy_ban"
expect_refusal 'refuses std/system.any_path'
with_another_opt_out "$every_copy_ban
  only src/main may use system.any_path"
expect_output ports.csv
