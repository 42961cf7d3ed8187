#!/bin/sh
# A program that adds the package can be released.
. test/support/user.sh

demo_output=$(stet run demo/main.stet)
expect_same "$(echo "$demo_output" | grep -c .)" 11
new_project tool

sed -n '/^```stet$/,/^```$/{/^```/!p;}' "$package/README.md" >src/main.stet
expect_program_prints "1 x = 1"

sed 's|^import termlog|import you/termlog|' "$package/demo/main.stet" >src/main.stet
expect_program_prints "$demo_output"

cat >src/main.stet <<'STET'
import you/termlog { TermLog }

data Order { item: Text, count: Int }
data Stock { orders: List<Order> }

fn main() { Console.print("{TermLog<Order, Stock>.new(Stock { orders: [] }).committed}") }
STET
expect_program_prints 0
