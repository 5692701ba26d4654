// A counting argument that shows why the searches end. Only proofs use this.

// There are only so many different pairs of a row and a column.
pub proof fn pairs_are_few(pairs: [(Size, Size)], rows: Size, columns: Size) {
  require pairs.all_distinct(pair => pair),
    every pair in pairs { pair.0 < rows and pair.1 < columns }

  claim pairs.size <= rows * columns

  pigeonhole_in_range(pairs, pair => pair.0 * columns + pair.1, 0, rows * columns)
}
