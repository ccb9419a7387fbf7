expect appear_in(each("8.1349", "10.1349", "10.1349 /x", "8.1349,10.1/x", "8.134910.1/x"))
expect not appear_in(each("", "8.", "10.", "8.134", ".1349", "8. 1349", "8.134.9", "p.1349"))

// A DOI needs nothing after its slash, and ends at any kind of space.
expect not appear_in(each("10.1017/", "(10.1017/8.1349)", "10.1/8.1349 10.2/8.1349"))
expect appear_in("10.1017/laq{each(" ", "\n", "\t", "\u{a0}")}8.1349")

// README.md warns that these get through.
expect not appear_in(each("8,1349", "8°08'05.6\"S", "721400 E 9100250 N", "-10.1349/-77.9908"))
