// Maps the best compromises among several whole-number objectives, by telling your own solver which
// bounded region to search next. Every objective is minimized.

pub module

import ./region

pub type Range = region.Range
pub type Region = region.Region
