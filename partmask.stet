// Describes millions of part variants as packed sets of options, and compares suppliers' ranges
// without listing the parts.
//
// A Catalog names the attributes and their options. A Family has some options of each attribute,
// and stands for every combination of them. A Range holds any number of families.

pub module

part catalog, family, range, groups
