// Lemmas about the packed position.
part of position

proof fn xors_regroup(a: u64, b: u64, c: u64) { claim (a ^ b) ^ c == a ^ (b ^ c) by bits }

proof fn card_is_added(index: rules.ColumnIndex, column: [Card], depth: Int) {
  require 0 <= depth < column.size <= rules.column_height
  claim column_key(index, column[..depth + 1])
    == column_key(index, column[..depth]) ^ number(index, depth, column[depth].rank)
  claim spot_key(column_spot(index, depth), column[depth].rank)
    == number(index, depth, column[depth].rank)
}
