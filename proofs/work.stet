// Why running a table takes the work that it reports.

part of polyphase

proof fn weights_in_cycle(table: Polyphase, cycle: Int, phases: Int) {
  require cycle >= 0, 0 <= phases <= table.rows.size

  claim table.weights_for(cycle * table.rows.size + phases)
    == table.weights_for(cycle * table.rows.size)
      + table.rows[..phases].sum(row => row.terms().size)

  if phases > 0 { weights_in_cycle(table, cycle, phases - 1) }
}

proof fn weights_of_cycles(table: Polyphase, cycles: Int) {
  require cycles >= 0

  claim table.weights_for(cycles * table.rows.size)
    == cycles * table.rows.sum(row => row.terms().size)

  if cycles > 0 {
    weights_of_cycles(table, cycles - 1)
    weights_in_cycle(table, cycles - 1, table.rows.size)
  }
}
