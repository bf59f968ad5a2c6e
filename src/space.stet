// Where a device's bytes go. The forecast and the audit each fill this in, by their own means.

pub data Space {
  data_in_blocks: Size = 0,
  data_inline: Size = 0,
  superblock: Size = 0,
  block_bitmap: Size = 0,
  record_bitmap: Size = 0,
  chain_table: Size = 0,
  used_records: Size = 0,  // This leaves out the data and the entries that are inline.
  unused_records: Size = 0,
  table_padding: Size = 0,
  folder_entries: Size = 0,
  folder_slack: Size = 0,
  pointer_blocks: Size = 0,
  file_slack: Size = 0,
  unreachable: Size = 0,
  free: Size = 0,
}

pub fn Space.data(self) -> Int { @data_in_blocks + @data_inline }

pub fn Space.overhead(self) -> Int {
  @superblock
    + @block_bitmap
    + @record_bitmap
    + @chain_table
    + @used_records
    + @unused_records
    + @table_padding
    + @folder_entries
    + @folder_slack
    + @pointer_blocks
    + @file_slack
    + @unreachable
}

pub fn Space.total(self) -> Int { @data() + @overhead() + @free }

// What a filled volume holds. `blocks` counts those of the heap.
pub data Usage { days: Size, records: Size, blocks: Size, space: Space }
