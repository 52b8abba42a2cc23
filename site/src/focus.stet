// What the pointer is over, which the picture and the ledger both pick out.

// `rings` has a place on each ring to light, and `box` is the place under the brush.
pub data Focus { rings: List<Int> = [], box: Int? = none }
