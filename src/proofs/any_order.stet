// Lemmas about pairings of lines.

part of any_order

proof fn is_witness(
  answer: Document,
  output: Document,
  tolerance: Tolerance,
  partners: List<Size?>,
) {
  require Comparison { answer, output, tolerance }.is_full_pairing(
    answer.lines(),
    output.lines(),
    partners,
  )
  claim can_be_paired(answer, output, tolerance)
}

proof fn Comparison.sizes_agree(self, expected: [Line], got: [Line], partners: [Size?]) {
  require @is_full_pairing(expected, got, partners)
  claim expected.sum(line => line.size) == got.sum(line => line.size)

  spec order = partners.map(partner => Int(partner else 0))
  spec all = range_list(0, got.size)
  prove order.all_distinct(line => line)
  prove every line in all { order.has(line) }
  prove every line in order { 0 <= line < got.size and all[line] == line }
  same_items_are_permuted(order, all)
  permutation_sum(order, all, line => got.get(line)?.size else 0)
  prove expected.sum(line => line.size) == order.sum(line => got.get(line)?.size else 0)
  prove got.sum(line => line.size) == all.sum(line => got.get(line)?.size else 0)
}

proof fn same_items_are_permuted(a: [Int], b: [Int]) {
  require a.all_distinct(n => n), b.all_distinct(n => n)
  require every n in a { b.has(n) }, every n in b { a.has(n) }
  claim is_permutation(a, b)

  prove every n in a + b { a.count_of(n) == b.count_of(n) } by {
    occurs_once(a, n)
    occurs_once(b, n)
  }
}

proof fn occurs_once(items: [Int], n: Int) {
  require items.all_distinct(item => item)
  claim items.count_of(n) == if items.has(n) { 1 } else { 0 }
}
