// Reduces a solar radio receiver's samples to two or four bits, and regroups them by frequency.

pub module

must not panic

import ./cell
import ./format
import ./gain
import ./grid
import ./packer
import ./recording
import ./scale
import ./spans
import ./strips

// Writing
pub type Packer = packer.Packer
pub type Options = packer.Options
pub type Refused = packer.Refused

// Reading
pub type Recording = recording.Recording
pub type Span = spans.Span
pub type History = recording.History
pub type Stretch = recording.Stretch
pub type Spectrum = recording.Spectrum
pub type Cell = cell.Cell
pub type Unavailable = recording.Unavailable
pub type BadGrid = grid.BadGrid
pub type Header = format.Header
pub type Damaged = format.Damaged

// Scales
pub type Depth = scale.Depth
pub type Scale = scale.Scale

// The ranges of numbers
pub type ChannelCount = strips.ChannelCount
pub type InstantCount = strips.InstantCount
pub type Instant = format.Instant
pub type Percent = gain.Percent

pub const header_size = format.header_size

// Reads a block's header from its first `header_size` bytes. With the header's `block_size()`, a
// reader can step through a file that's too large for memory, and load only the blocks it needs.
pub fn read_header(bytes: [u8]) -> Header fails Damaged { format.read_header(bytes, 0) }
