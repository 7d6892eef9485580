# sunpack
Reduces a solar radio receiver's samples to two or four bits, and regroups them by frequency.
