// What the table's tests and the atlas's have in common.
import ./table { Table }

pub fn plain_table(axis_count: Size) -> Table { Table.new(List.filled(axis_count, none)) }

// This is for plain axes, whose values are taken to be their places.
pub fn sum_at(table: Table, places: [F64]) -> F64 { table.interpolate(places, places) }
