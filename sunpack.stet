// Reduces a solar radio receiver's samples to two or four bits, and regroups them by frequency.

pub module

import ./scale

pub type Depth = scale.Depth
pub type Scale = scale.Scale
