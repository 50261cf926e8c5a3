// A table's columns for a list that's only known as the page runs, such as the classes in use. The
// rows have no field for those, so each column goes by its item's position in the list.
import extra/data_table { Column, column }

pub fn columns_for(titles: [Text]) -> List<Column> {
  List.filled_by(titles.size, at => column("{at}", titles[at], numeric: true, has_data: false))
}

// The item that a cell's column is for. It's none in any of the table's other columns.
pub fn item_for<T>(field: Str, items: [T]) -> read T? {
  from items

  items.get(try field.to_int())
}
