// Where a record is in the store's file, and how many bytes of the budget it takes. The checksum
// tells it from any other record that has been in that cell.
pub data Place { first_cell: u32, checksum: u32, bytes: Size }
