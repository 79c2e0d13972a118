// Proves that joins.place makes the fewest joins. Nothing here runs.
import ./design { Design }
import ./joins { Fold, Join, breaks_up, is_enough, least_for, lies_on, place }
import ./plan { Measurements }
import ./slits { Direction, Slit }

// Joins in any other places, however unevenly spread, are at least as many if they're enough.
pub proof fn no_fewer_would_do(
  design: Design,
  direction: Direction,
  sizes: Measurements,
  fold: Fold?,
  others: [Join],
) {
  require is_enough(others, design, direction, sizes)
  claim place(design, direction, sizes, fold).joins.size <= others.size

  spec may_stay_open = sizes.max_slit.units / sizes.along_warp(direction).units
  spec found = slits.find(design, direction)
  prove every slit in found { least_for(slit, may_stay_open) <= count_on(others, slit) } by {
    a_slit_needs_its_least(others, slit, may_stay_open)
  }

  slits_share_no_join(others, found)
}

spec fn count_on(joins: [Join], slit: Slit) -> Int { joins.count(join => lies_on(join, slit)) }

proof fn a_slit_needs_its_least(joins: [Join], slit: Slit, may_stay_open: Int) {
  require may_stay_open >= 0, breaks_up(joins, slit, may_stay_open)
  claim least_for(slit, may_stay_open) <= count_on(joins, slit)
  decreases slit.end - slit.start

  if slit.cell_count() > may_stay_open {
    spec first = Slit { ..slit, end: slit.start + may_stay_open + 1 }
    prove count_on(joins, first) >= 1
    if first.end < slit.end {
      spec rest = Slit { ..slit, start: first.end }
      a_slit_needs_its_least(joins, rest, may_stay_open)
      prove count_on(joins, slit) == count_on(joins, first) + count_on(joins, rest)
    }
  }
}

proof fn slits_share_no_join(joins: [Join], found: [Slit]) {
  require slits.in_order(found)
  claim found.sum(slit => count_on(joins, slit)) <= joins.size
  decreases joins.size

  if joins.last() is some(last) {
    spec earlier = joins[..joins.size - 1]
    slits_share_no_join(earlier, found)

    // Slits that are in order don't overlap.
    prove found.count(slit => lies_on(last, slit)) <= 1
    prove found.sum(slit => count_on(joins, slit))
      == found.sum(slit => count_on(earlier, slit)) + found.count(slit => lies_on(last, slit))
  }
}
