#!/bin/sh
# A library for another language can be released with the package in it.
. test/support/user.sh

new_project package
cat >user.stet <<'STET'
must only panic explicitly

import you/termlog { LogError, TermLog }

export fn append_one(number: Int) -> Int fails LogError {
  var log = TermLog<Int, Int>.new(0)
  _ = log.append(1, number)
  log.last().index
}
STET

stet release user.stet --lib python -o dist
python3 -m zipfile -e dist/*.whl installed
returned=$(PYTHONPATH=installed python3 -B -c 'import stet_user; print(stet_user.append_one(7))')
expect_same "$returned" 1
