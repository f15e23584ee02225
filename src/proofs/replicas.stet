// Lemmas about merging changes, and about what a catalog is made of.
part of replicas

proof fn merges_add_up(
  first: Replica,
  second: Replica,
  third: Replica,
  changes: [Change],
  last: Change,
  version: Int,
) {
  require second.has_merged(first, changes, version), third.has_merged(second, [last], version)
  claim third.has_merged(first, changes + [last], version)
}
