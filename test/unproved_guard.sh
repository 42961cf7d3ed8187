#!/bin/sh
# Users' releases don't ask for the package's guards to be proved, so this project's proof has to.
. test/support/user.sh

cp -R ./*.stet laws proofs "$scratch"
cd "$scratch"
modules=$(ls ./*.stet | grep -v -e /package.stet -e /proved.stet)
for module in $modules; do
  name=planted_in_$(basename "$module" .stet) # The parts of a module share their names.
  echo "pub fn $name<T: Owned + Copy>(items: [T]) -> T { items[0] }" >>"$module"
done

status=0
stet prove -v >report 2>&1 || status=$?
cat report
expect_same "$status" 3
for module in $modules; do
  grep "^${module#./}:$(grep -c '' "$module"):.* unproved: .* has to be proved" report
done
