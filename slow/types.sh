#!/bin/sh
# Checks that a program can be released with each kind of type that `Tree` accepts. Run it from the
# project's top after any change to the walker or its claims.
set -eu
. test/user_program.sh

for has_top_id in no yes; do
  has_budget=$has_top_id
  releases 'Int = 0' '() = ()' 'Int = 0' 'Int = 0'
  releases 'Int = 0' 'Int = 0' '() = ()' 'Int = 0'
  releases 'Int = 0' 'Int = 0' 'Int = 0' '() = ()'
  releases 'u64 = 1' 'i128 = 1' 'F64 = 0.0 / 0.0' 'F64 = F64.infinity()'
  releases 'Bool = true' 'Int? = none' 'Text? = none' 'Int? = none'
  releases 'List<u8> = [255]' '[u8; 32] = [0; 32]' 'Set<Int> = Set()' 'Map<Text, Int> = Map()'
  releases '(Bool, Text) = (true, "a")' '(Int, Int) = (1, 2)' 'Text = ""' 'List<Text> = []'
  releases 'Moment = Moment.from_ms(1)' 'Chain = Chain {}' 'Ending = :finished' 'Chain = Chain {}'
done
