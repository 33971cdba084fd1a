// Chooses which pairs of records are worth comparing, when there are too many to compare them all.

pub module

import ./src/keys

pub type KeyTable = keys.KeyTable
pub type DuplicateKey = keys.DuplicateKey
