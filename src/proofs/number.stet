// Why arithmetic on numbers' units gives the same answers as on their values.
part of number

proof fn order_scales(x: Int, y: Int, size: Int) {
  require size > 0
  claim (x <= y) == (x * size <= y * size)
}

proof fn remainder_scales(gap: Int, turn: Int, size: Int) {
  require gap >= 0, turn > 0, size > 0
  claim (gap * size) % (turn * size) == (gap % turn) * size
  claim min((gap % turn) * size, turn * size - (gap % turn) * size)
    == min(gap % turn, turn - gap % turn) * size
}

proof fn percent_scales(x: Int, y: Int, size: Int, share: Int, all: Int, share_size: Int) {
  require size > 0, share_size > 0, all * share_size == 100 * unit(0)
  claim is_within_percent(share * share_size, x * size, y * size)
    == (gap_between(x, y) * all <= max(x.abs(), y.abs()) * share)

  prove gap_between(x * size, y * size) == gap_between(x, y) * size
  prove max((x * size).abs(), (y * size).abs()) == max(x.abs(), y.abs()) * size

  order_scales(gap_between(x, y) * all, max(x.abs(), y.abs()) * share, size * share_size)
}
