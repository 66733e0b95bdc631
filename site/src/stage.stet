// Measurements that the drawings share, in the machine's SVG units. app.css calls one of them --u.

pub const width = 1400
pub const column_width = 100
pub const nozzle_y = 178
pub const deck_y = 340
pub const tray_y = 382

// The middle spout, which is column 3, is in the middle of the stage.
pub fn x_of_column(column: Int) -> Int { width / 2 + (column - 3) * column_width }
