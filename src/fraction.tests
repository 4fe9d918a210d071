expect ratio(1, 6).plus(ratio(1, 3)).reduced() == ratio(1, 2)
expect ratio(2, 3).times(ratio(3, 8)).reduced() == ratio(1, 4)
expect ratio(0, 7).reduced() == whole(0)
expect opposite(ratio(2, 7)) == ratio(5, 7)
expect ratio(7, 7).is_one() and not ratio(6, 7).is_one()
expect common_multiple([Nat.from_u64(4), Nat.from_u64(6), Nat.from_u64(3)]) == Nat.from_u64(12)
expect common_multiple([]) == one()
